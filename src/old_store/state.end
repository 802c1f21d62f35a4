
126360502 46900 59 2 4699
