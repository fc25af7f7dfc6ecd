module formrules

go 1.23
