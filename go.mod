module formrules

go 1.24
