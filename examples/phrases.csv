phrase,code,rank,negations,exceptions
leak,SKIP-HAZARD,100,no not w/o,no access; no key; no answer
dog loose,SKIP-DOG,90,no,no access; no key; no answer
dog,SKIP-DOG,40,no friendly,no access; no key; no answer
gate locked,SKIP-LOCKED,70,no,no access; no key; no answer
no access,SKIP-ACCESS,60,,
dial fogged,EST-DIAL,50,,
est,EST-OTHER,10,no not don't,
