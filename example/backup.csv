path,size,checksum,camera,captured,modified
smith/001.CR3,48211004,8a8bb7cd343aa2ad99b7d762030857a2,R5-0417,2026-06-20 14:30:05.12,
smith/003.JPG,6200143,437040467a053116be32b22e9aaa1a4b,R6-9032,2026-06-20 14:30:05.12,
smith/004.CR3,8388608,fe47aa7c733c490d36e80508d5dc4019,R6-9032,2026-06-20 15:02:41.30,
smith/005.CR3,23954630,7a6f150b83091ce20c89368641f9a137,R6-9032,2026-06-20 16:45:10.85,
smith/005.xmp,6980,6dbf9ac2da09ee1d3debf5a51873ec6d,,,2026-06-21 22:40:00
