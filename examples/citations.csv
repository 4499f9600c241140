id,title,volume,issue,date
c1,Coastal Studies,12,11,August 2019
c2,Coastal Studies,13,2,Nov 2020
c3,Coastal Studies,2,15,Jan 2022
c4,Coastal Studies,13,8,May 2020
c5,Alpine Botany Review,9,1,Spring 1946
