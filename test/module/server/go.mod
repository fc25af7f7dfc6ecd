module example.com/server

go 1.24

require example.org/outside v0.0.0

replace example.org/outside => ../outside
