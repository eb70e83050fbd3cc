metal,from_mv,to_mv
lead,-555,-320
