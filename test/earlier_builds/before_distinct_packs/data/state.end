
3529284366 7734 13 2 4979
