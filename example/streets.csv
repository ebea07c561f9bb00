segment,from,to,length_m,surface,status
Station Rd 1,Depot,Chowk,180,bitumen,main
Station Rd 2,Chowk,Bank,150,bitumen,main
Temple St,Chowk,Temple,90,concrete,open
Temple Lane,Temple,Well,60,paver,open
School Rd,Bank,School,110,bitumen,open
School Lane,School,Well,75.5,paver,open
Canal Path,Depot,Tank,60,earth,open
Tank Rd,Tank,Garden,40,gravel,open
Garden Lane,Garden,Well,100,paver,open
Bazaar,Chowk,Well,70,paver,forbidden
Level Crossing,Bank,Colony,40,concrete,forbidden
