09:03:40 0412
09:03:43 0413
09:03:47 0414
09:03:51 0415
09:04:27 0416
09:04:30 0417
09:05:07 0418
09:05:09 0419
09:05:11 0420
09:05:13 0421
09:06:19 0422
09:06:23 0423
09:06:25 0424
09:06:56 0425
09:07:00 0426
09:07:21 0427
09:07:23 0428
09:07:26 0429
09:07:43 0430
09:07:47 0431
09:08:21 0432
09:08:23 0433
09:11:02 0434
09:11:04 0435
09:11:22 0436
09:11:25 0437
09:11:27 0438
09:11:57 0439
09:12:01 0440
09:12:22 0441
09:12:24 0442
09:12:27 0443
09:12:53 0444
09:12:56 0445
09:13:09 0446
09:13:12 0447
09:13:16 0448
09:13:46 0449
09:13:50 0450
09:13:54 0451
09:13:57 0452
09:14:13 0453
09:14:16 0454
09:14:19 0455
09:14:55 0456
09:14:58 0457
09:15:26 0458
09:15:29 0459
09:19:44 0460
09:19:46 0461
09:19:50 0462
09:20:30 0463
09:20:33 0464
09:20:37 0465
09:21:15 0466
09:21:17 0467
09:21:21 0468
09:21:42 0469
09:21:44 0470
