{"current":{"party":"vicarage","seed":1,"seating":{"chairs":[4,2,6,7,0,1,5,3,8,9,10,11]},"served":[{"chairs":[0,6,2,3,4,5,1,7,8,9,10,11]},{"chairs":[4,2,6,7,0,1,5,3,8,9,10,11]}],"notebook":{"hearts":[null,null,null,null,null,null,null,null,null,null,null,null],"crosses":[]},"butler":"never_called","stage":"dining"},"set_aside":[],"wins":[]}