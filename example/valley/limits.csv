locality,max_error,max_setback
Ashby,20,
Long Vale,,150
