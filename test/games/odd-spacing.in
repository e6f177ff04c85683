
 , 
STATUS
	program	1,2
rows
