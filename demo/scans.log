09:00:26 1001
09:01:11 1002
09:01:54 1003
09:02:24 1004
09:03:06 1005
09:03:43 1006
09:04:06 1007
09:04:31 1009
09:05:06 1010
09:07:50 1011
09:08:09 1012
09:09:07 1014
09:09:40 1015
09:09:48 1016
09:10:34 1017
09:10:59 1018
09:11:41 1019
09:12:13 1020
09:16:29 1021
09:17:15 1022
09:18:03 1023
09:18:26 1024
