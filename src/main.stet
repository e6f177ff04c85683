fn main() { Console.print("The Changing Voices") }
