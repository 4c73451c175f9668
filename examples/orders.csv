order_id,seller,placed_at,shipped_at,cancelled_at,cancelled_by,courier_failed
S-1001,Çınar Kitap,2026-09-01 10:00,2026-09-10 10:00,,,
S-1002,Yıldız Halı,2026-10-12 09:00,2026-10-12 17:30,,,
S-1003,Yıldız Halı,2026-10-16 10:07,2026-10-16 17:30,,,
S-1004,Yıldız Halı,2026-10-20 11:14,2026-10-20 17:30,,,
S-1005,Yıldız Halı,2026-10-20 14:00,2026-10-27 11:00,,,
S-1006,Yıldız Halı,2026-10-24 12:21,2026-10-24 17:30,,,
S-1007,Yıldız Halı,2026-10-28 13:28,2026-10-28 17:30,,,
S-1008,Çınar Kitap,2026-11-12 09:00,2026-11-12 17:30,,,
S-1009,Çınar Kitap,2026-11-14 10:07,2026-11-14 17:30,,,
S-1010,Çınar Kitap,2026-11-17 11:14,2026-11-17 17:30,,,
S-1011,Çınar Kitap,2026-11-19 12:21,2026-11-19 17:30,,,
S-1012,Çınar Kitap,2026-11-22 13:28,2026-11-22 17:30,,,
S-1013,Çınar Kitap,2026-11-23 11:40,2026-11-26 16:00,,,
S-1014,Çınar Kitap,2026-11-24 09:35,2026-11-24 17:30,,,
S-1015,Çınar Kitap,2026-11-27 10:42,2026-11-27 17:30,,,
S-1016,Çınar Kitap,2026-11-29 11:49,2026-11-29 17:30,,,
S-1017,Çınar Kitap,2026-12-14 09:00,2026-12-14 17:30,,,
S-1018,Ege Zeytin,2026-12-14 09:00,2026-12-14 17:30,,,
S-1019,Yıldız Halı,2026-12-14 09:00,2026-12-14 17:30,,,
S-1020,Ege Zeytin,2026-12-14 10:30,2026-12-21 09:00,,,yes
S-1021,Çınar Kitap,2026-12-15 10:07,2026-12-15 17:30,,,
S-1022,Ege Zeytin,2026-12-15 10:07,2026-12-15 17:30,,,
S-1023,Ege Zeytin,2026-12-15 10:30,2026-12-21 09:00,,,yes
S-1024,Ege Zeytin,2026-12-16 10:30,2026-12-21 09:00,,,yes
S-1025,Çınar Kitap,2026-12-16 11:14,2026-12-16 17:30,,,
S-1026,Ege Zeytin,2026-12-16 11:14,2026-12-16 17:30,,,
S-1027,Yıldız Halı,2026-12-17 10:07,2026-12-17 17:30,,,
S-1028,Ege Zeytin,2026-12-17 12:21,2026-12-17 17:30,,,
S-1029,Çınar Kitap,2026-12-18 12:21,2026-12-18 17:30,,,
S-1030,Ege Zeytin,2026-12-18 13:28,2026-12-18 17:30,,,
S-1031,Ege Zeytin,2026-12-19 09:35,2026-12-19 17:30,,,
S-1032,Çınar Kitap,2026-12-19 13:28,2026-12-19 17:30,,,
S-1033,Ege Zeytin,2026-12-20 10:42,2026-12-20 17:30,,,
S-1034,Yıldız Halı,2026-12-20 11:14,2026-12-20 17:30,,,
S-1035,Işık Oyuncak,2026-12-21 09:00,2026-12-21 17:30,,,
S-1036,Çınar Kitap,2026-12-21 09:35,2026-12-21 17:30,,,
S-1037,Çınar Kitap,2026-12-21 10:05,,2026-12-22 09:00,seller,
S-1038,Ege Zeytin,2026-12-21 11:49,2026-12-21 17:30,,,
S-1039,Çınar Kitap,2026-12-22 10:42,2026-12-22 17:30,,,
S-1040,Ege Zeytin,2026-12-22 12:56,2026-12-22 17:30,,,
S-1041,Ege Zeytin,2026-12-23 13:03,2026-12-23 17:30,,,
S-1042,Ege Zeytin,2026-12-24 09:10,2026-12-24 17:30,,,
S-1043,Çınar Kitap,2026-12-24 11:49,2026-12-24 17:30,,,
S-1044,Yıldız Halı,2026-12-24 12:21,2026-12-24 17:30,,,
S-1045,Ege Zeytin,2026-12-25 10:17,2026-12-25 17:30,,,
S-1046,Çınar Kitap,2026-12-25 12:56,2026-12-25 17:30,,,
S-1047,Ege Zeytin,2026-12-26 11:24,2026-12-26 17:30,,,
S-1048,Çınar Kitap,2026-12-26 13:03,2026-12-26 17:30,,,
S-1049,Ege Zeytin,2026-12-27 12:31,2026-12-27 17:30,,,
S-1050,Yıldız Halı,2026-12-27 13:28,2026-12-27 17:30,,,
S-1051,Çınar Kitap,2026-12-28 09:10,2026-12-28 17:30,,,
S-1052,Çınar Kitap,2026-12-28 09:15,2026-12-31 10:00,,,yes
S-1053,Ege Zeytin,2026-12-28 13:38,2026-12-28 17:30,,,
S-1054,Ege Zeytin,2026-12-29 09:45,2026-12-29 17:30,,,
S-1055,Çınar Kitap,2026-12-29 10:17,2026-12-29 17:30,,,
S-1056,Çınar Kitap,2026-12-29 12:00,,2026-12-29 13:10,buyer,
S-1057,Yıldız Halı,2026-12-30 09:35,2026-12-30 17:30,,,
S-1058,Yıldız Halı,2026-12-30 10:00,,,,
S-1059,Ege Zeytin,2026-12-30 10:52,2026-12-30 17:30,,,
S-1060,Işık Oyuncak,2026-12-31 10:07,2026-12-31 17:30,,,
S-1061,Çınar Kitap,2026-12-31 11:24,2026-12-31 17:30,,,
S-1062,Ege Zeytin,2026-12-31 11:59,2026-12-31 17:30,,,
S-1063,Ege Zeytin,2027-01-01 12:06,2027-01-01 17:30,,,
S-1064,Çınar Kitap,2027-01-01 12:31,2027-01-01 17:30,,,
S-1065,Çınar Kitap,2027-01-05 16:20,,,,
