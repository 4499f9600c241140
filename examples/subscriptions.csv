title,from,to,supplier,window
Coastal Studies,2019,2020,Harbour Agency,180
Coastal Studies,2021,,Tidewater Press,365
