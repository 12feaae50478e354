module figures

go 1.21
