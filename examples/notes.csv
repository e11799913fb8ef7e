id,note
1001,"dog loose, gate locked"
1002,no leak at meter
1003,"dial fogged, est"
1004,read ok
