layer,from,to,yearly_cap,premium
Low,2000,4000,2000,640
Middle,4000,7000,6000,410
High,7000,12000,5000,230
Wide,4000,12000,8000,700
