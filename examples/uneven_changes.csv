time,machine,state,reason
2027-01-06 08:00:00,filler,running,
2027-01-06 08:00:00,packer,starved,
2027-01-06 08:00:30,packer,running,
2027-01-06 08:02:00,packer,fault,film
2027-01-06 08:03:20,packer,running,
2027-01-06 08:10:00,filler,fault,jam
2027-01-06 08:10:20,packer,starved,
2027-01-06 08:11:00,filler,running,
2027-01-06 08:11:10,packer,running,
2027-01-06 08:20:00,packer,fault,door
2027-01-06 08:21:00,filler,blocked,
2027-01-06 08:21:30,packer,running,
2027-01-06 08:21:40,filler,running,
