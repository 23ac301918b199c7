path,size,checksum,camera,captured,modified
DCIM/100CANON/IMG_0001.CR3,24310877,edbab45572c72a5d9440b40bcc0500c0,R6-9032,2026-06-20 14:30:05.12,
DCIM/100CANON/IMG_0001.JPG,6200143,437040467a053116be32b22e9aaa1a4b,R6-9032,2026-06-20 14:30:05.12,
DCIM/100CANON/IMG_0002.CR3,24877012,fbfba2e45c2045dc5cab22a5afe83d9d,R6-9032,2026-06-20 15:02:41.30,
DCIM/100CANON/IMG_0003.CR3,23954630,7a6f150b83091ce20c89368641f9a137,R6-9032,2026-06-20 16:45:10.85,
DCIM/100CANON/IMG_0003.xmp,7412,8e683187a00e5d462a4aeee69e9d3d9c,,,2026-06-23 10:15:00
