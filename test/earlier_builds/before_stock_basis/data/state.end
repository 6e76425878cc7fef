
2969096191 8426 13 2 5215
