cup
withdraw
enter
enter
status
withdraw
status
