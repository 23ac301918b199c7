path,size,checksum,camera,captured,modified
DCIM/100CANON/IMG_0001.CR3,48211004,8a8bb7cd343aa2ad99b7d762030857a2,R5-0417,2026-06-20 14:30:05.12,
DCIM/100CANON/IMG_0001.JPG,9120455,ea9266a4735fd91b151468845ced8e7a,R5-0417,2026-06-20 14:30:05.12,
DCIM/100CANON/IMG_0002.CR3,47998120,693a9fdd4c2fd0700968fba0d07ff3c0,R5-0417,2026-06-20 14:30:05.62,
DCIM/100CANON/IMG_0002.JPG,9077310,86a8c86c3a2b6db5ce3595f15f6eeab3,R5-0417,2026-06-20 14:30:05.62,
