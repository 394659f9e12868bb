machine,rate,capacity,delay
filler,60,90,
packer,90,0,
