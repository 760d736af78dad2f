.coordinate { width: 3.6rem }
