
3578199055 9223 13 3 6883
