time,bus,trip,stop,aboard
2027-01-08T07:01:39+01:00,101,101-1,DEP,0
2027-01-08T07:03:34+01:00,101,101-1,MIL,5
2027-01-08T07:05:25+01:00,101,101-1,ELM,9
2027-01-08T07:05:57+01:00,102,102-1,DEP,0
2027-01-08T07:07:27+01:00,102,102-1,MIL,4
2027-01-08T07:07:34+01:00,101,101-1,SCH,14
2027-01-08T07:09:13+01:00,102,102-1,ELM,8
2027-01-08T07:09:31+01:00,101,101-1,LIB,18
2027-01-08T07:11:15+01:00,103,103-1,DEP,0
2027-01-08T07:11:24+01:00,102,102-1,SCH,11
2027-01-08T07:11:26+01:00,101,101-1,MKT,19
2027-01-08T07:12:45+01:00,103,103-1,MIL,4
2027-01-08T07:13:02+01:00,102,102-1,LIB,14
2027-01-08T07:14:06+01:00,101,101-1,HAL,21
2027-01-08T07:14:43+01:00,103,103-1,ELM,12
2027-01-08T07:14:55+01:00,102,102-1,MKT,16
2027-01-08T07:15:50+01:00,101,101-1,STN,23
2027-01-08T07:16:42+01:00,104,104-1,DEP,0
2027-01-08T07:17:06+01:00,103,103-1,SCH,20
2027-01-08T07:17:32+01:00,102,102-1,HAL,19
2027-01-08T07:18:06+01:00,101,101-1,BRG,20
2027-01-08T07:18:15+01:00,104,104-1,MIL,4
2027-01-08T07:18:46+01:00,103,103-1,LIB,21
2027-01-08T07:19:05+01:00,102,102-1,STN,19
2027-01-08T07:20:22+01:00,104,104-1,ELM,10
2027-01-08T07:20:25+01:00,101,101-1,QUA,23
2027-01-08T07:20:39+01:00,103,103-1,MKT,24
2027-01-08T07:20:43+01:00,105,105-1,DEP,0
2027-01-08T07:21:22+01:00,102,102-1,BRG,16
2027-01-08T07:22:24+01:00,101,101-1,FER,20
2027-01-08T07:22:25+01:00,105,105-1,MIL,5
2027-01-08T07:22:44+01:00,104,104-1,SCH,15
2027-01-08T07:23:02+01:00,103,103-1,HAL,30
2027-01-08T07:23:23+01:00,102,102-1,QUA,17
2027-01-08T07:24:15+01:00,105,105-1,ELM,11
2027-01-08T07:24:19+01:00,101,101-1,DOC,16
2027-01-08T07:24:48+01:00,104,104-1,LIB,20
2027-01-08T07:24:55+01:00,103,103-1,STN,31
2027-01-08T07:25:13+01:00,102,102-1,FER,15
2027-01-08T07:26:11+01:00,105,105-1,SCH,16
2027-01-08T07:26:22+01:00,101,101-1,HOS,19
2027-01-08T07:26:36+01:00,104,104-1,MKT,24
2027-01-08T07:26:44+01:00,106,106-1,DEP,0
2027-01-08T07:27:18+01:00,102,102-1,DOC,12
2027-01-08T07:27:21+01:00,103,103-1,BRG,30
2027-01-08T07:27:52+01:00,105,105-1,LIB,18
2027-01-08T07:28:19+01:00,106,106-1,MIL,5
2027-01-08T07:28:50+01:00,101,101-1,COL,22
2027-01-08T07:29:00+01:00,104,104-1,HAL,27
2027-01-08T07:29:09+01:00,102,102-1,HOS,12
2027-01-08T07:29:37+01:00,103,103-1,QUA,33
2027-01-08T07:29:51+01:00,105,105-1,MKT,17
2027-01-08T07:30:17+01:00,106,106-1,ELM,12
2027-01-08T07:30:51+01:00,101,101-1,OAK,19
2027-01-08T07:30:59+01:00,104,104-1,STN,30
2027-01-08T07:31:06+01:00,102,102-1,COL,12
2027-01-08T07:31:21+01:00,107,107-1,DEP,0
2027-01-08T07:31:31+01:00,103,103-1,FER,32
2027-01-08T07:32:20+01:00,105,105-1,HAL,18
2027-01-08T07:32:32+01:00,106,106-1,SCH,17
2027-01-08T07:32:46+01:00,102,102-1,OAK,10
2027-01-08T07:32:57+01:00,101,101-1,GRN,17
2027-01-08T07:33:04+01:00,107,107-1,MIL,6
2027-01-08T07:33:22+01:00,104,104-1,BRG,28
2027-01-08T07:34:03+01:00,103,103-1,DOC,27
2027-01-08T07:34:16+01:00,105,105-1,STN,19
2027-01-08T07:34:23+01:00,106,106-1,LIB,21
2027-01-08T07:34:37+01:00,101,101-2,DEP,10
2027-01-08T07:34:38+01:00,102,102-1,GRN,8
2027-01-08T07:34:53+01:00,107,107-1,ELM,10
2027-01-08T07:36:01+01:00,103,103-1,HOS,29
2027-01-08T07:36:07+01:00,104,104-1,QUA,31
2027-01-08T07:36:12+01:00,105,105-1,BRG,15
2027-01-08T07:36:16+01:00,101,101-2,MIL,4
2027-01-08T07:36:28+01:00,102,102-2,DEP,5
2027-01-08T07:36:29+01:00,106,106-1,MKT,24
2027-01-08T07:37:09+01:00,107,107-1,SCH,16
2027-01-08T07:38:02+01:00,101,101-2,ELM,8
2027-01-08T07:38:08+01:00,102,102-2,MIL,2
2027-01-08T07:38:08+01:00,104,104-1,FER,31
2027-01-08T07:38:32+01:00,103,103-1,COL,32
2027-01-08T07:38:38+01:00,105,105-1,QUA,16
2027-01-08T07:38:51+01:00,107,107-1,LIB,19
2027-01-08T07:38:52+01:00,106,106-1,HAL,30
2027-01-08T07:40:01+01:00,102,102-2,ELM,5
2027-01-08T07:40:06+01:00,101,101-2,SCH,12
2027-01-08T07:40:26+01:00,105,105-1,FER,15
2027-01-08T07:40:29+01:00,104,104-1,DOC,29
2027-01-08T07:40:51+01:00,103,103-1,OAK,30
2027-01-08T07:40:56+01:00,107,107-1,MKT,21
2027-01-08T07:41:03+01:00,106,106-1,STN,32
2027-01-08T07:41:40+01:00,101,101-2,LIB,14
2027-01-08T07:42:01+01:00,102,102-2,SCH,7
2027-01-08T07:42:29+01:00,104,104-1,HOS,30
2027-01-08T07:42:41+01:00,105,105-1,DOC,12
2027-01-08T07:43:06+01:00,103,103-1,GRN,27
2027-01-08T07:43:26+01:00,107,107-1,HAL,22
2027-01-08T07:43:32+01:00,101,101-2,MKT,15
2027-01-08T07:43:43+01:00,102,102-2,LIB,9
2027-01-08T07:43:43+01:00,106,106-1,BRG,29
2027-01-08T07:44:22+01:00,105,105-1,HOS,11
2027-01-08T07:44:46+01:00,104,104-1,COL,32
2027-01-08T07:44:47+01:00,103,103-2,DEP,18
2027-01-08T07:45:17+01:00,102,102-2,MKT,10
2027-01-08T07:45:20+01:00,107,107-1,STN,23
2027-01-08T07:45:40+01:00,101,101-2,HAL,13
2027-01-08T07:46:01+01:00,106,106-1,QUA,31
2027-01-08T07:46:18+01:00,105,105-1,COL,10
2027-01-08T07:46:43+01:00,104,104-1,OAK,25
2027-01-08T07:46:44+01:00,103,103-2,MIL,8
2027-01-08T07:47:14+01:00,101,101-2,STN,13
2027-01-08T07:47:17+01:00,102,102-2,HAL,10
2027-01-08T07:47:31+01:00,107,107-1,BRG,22
2027-01-08T07:47:55+01:00,106,106-1,FER,30
2027-01-08T07:48:01+01:00,105,105-1,OAK,8
2027-01-08T07:48:45+01:00,104,104-1,GRN,21
2027-01-08T07:48:49+01:00,103,103-2,ELM,16
2027-01-08T07:49:04+01:00,102,102-2,STN,11
2027-01-08T07:49:18+01:00,101,101-2,BRG,10
2027-01-08T07:49:57+01:00,105,105-1,GRN,7
2027-01-08T07:50:01+01:00,107,107-1,QUA,23
2027-01-08T07:50:17+01:00,106,106-1,DOC,28
2027-01-08T07:50:43+01:00,104,104-2,DEP,14
2027-01-08T07:51:17+01:00,101,101-2,QUA,10
2027-01-08T07:51:18+01:00,102,102-2,BRG,9
2027-01-08T07:51:27+01:00,103,103-2,SCH,29
2027-01-08T07:51:40+01:00,105,105-2,DEP,4
2027-01-08T07:51:56+01:00,107,107-1,FER,20
2027-01-08T07:52:18+01:00,106,106-1,HOS,32
2027-01-08T07:52:24+01:00,104,104-2,MIL,6
2027-01-08T07:53:13+01:00,101,101-2,FER,8
2027-01-08T07:53:25+01:00,105,105-2,MIL,1
2027-01-08T07:53:41+01:00,103,103-2,LIB,37
2027-01-08T07:53:51+01:00,102,102-2,QUA,10
2027-01-08T07:54:01+01:00,107,107-1,DOC,17
2027-01-08T07:54:19+01:00,104,104-2,ELM,13
2027-01-08T07:54:58+01:00,101,101-2,DOC,6
2027-01-08T07:55:06+01:00,105,105-2,ELM,2
2027-01-08T07:55:07+01:00,106,106-1,COL,33
2027-01-08T07:55:30+01:00,102,102-2,FER,11
2027-01-08T07:55:44+01:00,107,107-1,HOS,17
2027-01-08T07:55:56+01:00,103,103-2,MKT,40
2027-01-08T07:56:35+01:00,101,101-2,HOS,6
2027-01-08T07:56:44+01:00,104,104-2,SCH,21
2027-01-08T07:57:14+01:00,105,105-2,SCH,3
2027-01-08T07:57:20+01:00,106,106-1,OAK,30
2027-01-08T07:57:33+01:00,102,102-2,DOC,9
2027-01-08T07:58:07+01:00,107,107-1,COL,17
2027-01-08T07:58:27+01:00,104,104-2,LIB,23
2027-01-08T07:58:39+01:00,101,101-2,COL,5
2027-01-08T07:58:46+01:00,105,105-2,LIB,3
2027-01-08T07:58:50+01:00,103,103-2,HAL,43
2027-01-08T07:59:06+01:00,102,102-2,HOS,10
2027-01-08T07:59:35+01:00,106,106-1,GRN,27
2027-01-08T07:59:55+01:00,107,107-1,OAK,13
2027-01-08T08:00:09+01:00,101,101-2,OAK,4
2027-01-08T08:00:24+01:00,105,105-2,MKT,3
2027-01-08T08:00:35+01:00,104,104-2,MKT,26
2027-01-08T08:01:13+01:00,103,103-2,STN,48
2027-01-08T08:01:17+01:00,102,102-2,COL,11
2027-01-08T08:01:24+01:00,106,106-2,DEP,19
2027-01-08T08:01:53+01:00,101,101-2,GRN,3
2027-01-08T08:02:02+01:00,107,107-1,GRN,11
2027-01-08T08:02:40+01:00,105,105-2,HAL,12
2027-01-08T08:02:41+01:00,104,104-2,HAL,18
2027-01-08T08:03:17+01:00,106,106-2,MIL,8
2027-01-08T08:03:20+01:00,102,102-2,OAK,11
2027-01-08T08:03:33+01:00,107,107-2,DEP,6
2027-01-08T08:03:36+01:00,101,101-3,DEP,3
2027-01-08T08:04:05+01:00,104,104-2,STN,14
2027-01-08T08:04:12+01:00,103,103-2,BRG,47
2027-01-08T08:04:32+01:00,105,105-2,STN,14
2027-01-08T08:05:02+01:00,102,102-2,GRN,10
2027-01-08T08:05:11+01:00,101,101-3,MIL,0
2027-01-08T08:05:20+01:00,107,107-2,MIL,2
2027-01-08T08:05:47+01:00,106,106-2,ELM,22
