machine,rate,capacity
filler,120,80
capper,120,40
labeler,120,120
packer,120,
