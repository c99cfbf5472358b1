
2291863886 10876 7 3 9780

