phrase,code,rank,negations
leak,SKIP-HAZARD,100,no not w/o
dog loose,SKIP-DOG,90,no
dog,SKIP-DOG,40,no friendly
gate locked,SKIP-LOCKED,70,no
no access,SKIP-ACCESS,60,
dial fogged,EST-DIAL,50,
est,EST-OTHER,10,no not don't
