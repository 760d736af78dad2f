input { width: 3.6rem }
