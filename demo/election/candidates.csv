code,name
ADO,Akua Adomako
BOA,Kwesi Boateng
