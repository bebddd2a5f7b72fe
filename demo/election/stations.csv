station,region,registered
GA01,Greater Accra,500
GA02,Greater Accra,400
AS01,Ashanti,600
NR01,Northern,300
