{"current":{"party":"harvest","seed":639468,"seating":{"chairs":[0,1,2,3,4,5,6,7,8,9,10,11]},"served":[{"chairs":[0,1,2,3,4,5,6,7,8,9,10,11]}],"notebook":{"hearts":[null,null,null,null,null,null,null,null,null,null,null,null],"crosses":[[0,10]]},"butler":"never_called","stage":{"lining_up":{"chairs":[0,1,2,3,4,5,6,7,8,9,10,11]}}},"set_aside":[{"party":"vicarage","seed":1,"seating":{"chairs":[0,6,2,7,4,11,1,3,8,9,10,5]},"served":[{"chairs":[0,1,2,3,4,5,6,7,8,9,10,11]},{"chairs":[0,6,2,7,4,11,1,3,8,9,10,5]}],"notebook":{"hearts":[6,null,7,null,11,null,0,2,null,null,null,4],"crosses":[]},"butler":"present","stage":{"danced":{"chairs":[0,6,2,7,4,11,1,3,8,9,10,5]}}}],"wins":[{"party":"vicarage","dinner_count":2,"is_unaided":false}]}
