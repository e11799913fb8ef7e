phrase,code,rank,negations,exceptions,cleared_by,links
leak,SKIP-HAZARD,100,no not w/o,no access; no key; no answer,fixed; repaired; not found; none,is was has been now at the meter valve
dog loose,SKIP-DOG,90,no,no access; no key; no answer,,
dog,SKIP-DOG,40,no friendly,no access; no key; no answer; inside fence,inside; tied up,is was
gate locked,SKIP-LOCKED,70,no,no access; no key; no answer,,
no access,SKIP-ACCESS,60,,,,
dial fogged,EST-DIAL,50,,,,
est,EST-OTHER,10,no not don't,,,
