path,size,checksum,camera,captured,modified
rejects/002.CR3,47998120,693a9fdd4c2fd0700968fba0d07ff3c0,R5-0417,2026-06-20 14:30:05.62,
