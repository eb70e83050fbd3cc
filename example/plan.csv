site,metal,sample,added_ug_l
weir,lead,blanks,blank
weir,lead,weir,0
weir,lead,weir+1,1
weir,lead,weir+2,2
