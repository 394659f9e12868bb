time,machine,state,reason
2027-01-06 08:00:00,filler,running,
2027-01-06 08:10:00,capper,fault,cap jam
2027-01-06 08:10:12,labeler,starved,
2027-01-06 08:10:25,filler,blocked,
2027-01-06 08:10:50,packer,starved,
2027-01-06 08:14:00,capper,running,
2027-01-06 08:14:06,filler,running,
2027-01-06 08:14:08,labeler,running,
2027-01-06 08:14:30,packer,running,
2027-01-06 08:25:00,filler,fault,low level
2027-01-06 08:25:15,filler,running,
2027-01-06 08:31:00,packer,fault,out of cartons
2027-01-06 08:31:40,labeler,blocked,
2027-01-06 08:32:30,packer,running,
2027-01-06 08:32:35,labeler,running,
2027-01-06 08:47:00,packer,starved,
2027-01-06 08:47:20,packer,running,
