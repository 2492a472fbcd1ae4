id,title,reports_to,holder,budget
ceo,Chief Executive,,Margit Halvorsen,260000
ops,Operations Director,ceo,Adaeze Okafor,180000
wh,Warehouse Manager,ops,Tom Brennan,98000
wh1,Receiving Clerk,wh,Luis Ortega,44000
wh2,Inventory Clerk,wh,Mei Tanaka,46000
wh3,Forklift Driver,wh,Sam Whitlock,43000
wh4,Packer,wh,Irena Novak,39000
wh5,Packer,wh,Yusuf Demir,39000
wh6,Returns Clerk,wh,Grace Mbeki,42000
night,Night Shift Lead,wh,,58000
night1,Night Picker,night,Pavel Sokolov,41000
night2,Night Picker,night,Aisha Rahman,41000
night3,Night Loader,night,Colm Doyle,42000
fleet,Fleet Manager,ops,Renée Dubois,92000
fleet1,Dispatcher,fleet,Hana Kim,52000
fleet2,Driver,fleet,Marcus Bell,48000
fleet3,Driver,fleet,,48000
sales,Sales Director,ceo,Daniel Weiss,175000
north,Regional Manager,sales,Priya Nair,120000
area,Area Manager,north,Owen Clarke,96000
key,Key Accounts Lead,area,Sofia Marino,84000
key1,Account Manager,key,Jamal Carter,68000
key2,Sales Assistant,key1,Elin Berg,40000
care,Customer Care Lead,sales,Noor Haddad,66000
care1,Support Agent,care,Ben Fischer,41000
care2,Support Agent,care,Lucia Ferreira,41000
fin,Finance Director,ceo,Wen Zhao,170000
fin1,Accountant,fin,Ruth Adler,72000
fin2,Payroll Officer,fin,Kofi Mensah,56000
fin3,Analyst,fin,,64000
