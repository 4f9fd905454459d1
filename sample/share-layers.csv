layer,from,to,yearly_cap,premium,share_percent
North,4000,7000,6000,410,40
South,4000,7000,3000,380,50
Bond,4000,12000,8000,700,25
High,7000,12000,5000,230,100
