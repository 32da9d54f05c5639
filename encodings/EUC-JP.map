# eucJP-ms, which gives a character the code point that CP932 does. It has JIS X 0212 and NEC's and
# IBM's additions, and maps the user-defined characters to the private use area. It's what glibc's
# iconv gives as EUC-JP-MS for each character in EUC-JP.ranges.
8EA1 FF61
8EA2 FF62
8EA3 FF63
8EA4 FF64
8EA5 FF65
8EA6 FF66
8EA7 FF67
8EA8 FF68
8EA9 FF69
8EAA FF6A
8EAB FF6B
8EAC FF6C
8EAD FF6D
8EAE FF6E
8EAF FF6F
8EB0 FF70
8EB1 FF71
8EB2 FF72
8EB3 FF73
8EB4 FF74
8EB5 FF75
8EB6 FF76
8EB7 FF77
8EB8 FF78
8EB9 FF79
8EBA FF7A
8EBB FF7B
8EBC FF7C
8EBD FF7D
8EBE FF7E
8EBF FF7F
8EC0 FF80
8EC1 FF81
8EC2 FF82
8EC3 FF83
8EC4 FF84
8EC5 FF85
8EC6 FF86
8EC7 FF87
8EC8 FF88
8EC9 FF89
8ECA FF8A
8ECB FF8B
8ECC FF8C
8ECD FF8D
8ECE FF8E
8ECF FF8F
8ED0 FF90
8ED1 FF91
8ED2 FF92
8ED3 FF93
8ED4 FF94
8ED5 FF95
8ED6 FF96
8ED7 FF97
8ED8 FF98
8ED9 FF99
8EDA FF9A
8EDB FF9B
8EDC FF9C
8EDD FF9D
8EDE FF9E
8EDF FF9F
8FA2AF 02D8
8FA2B0 02C7
8FA2B1 00B8
8FA2B2 02D9
8FA2B3 02DD
8FA2B4 00AF
8FA2B5 02DB
8FA2B6 02DA
8FA2B7 FF5E
8FA2B8 0384
8FA2B9 0385
8FA2C2 00A1
8FA2C3 FFE4
8FA2C4 00BF
8FA2EB 00BA
8FA2EC 00AA
8FA2ED 00A9
8FA2EE 00AE
8FA2EF 2122
8FA2F0 00A4
8FA2F1 2116
8FA6E1 0386
8FA6E2 0388
8FA6E3 0389
8FA6E4 038A
8FA6E5 03AA
8FA6E7 038C
8FA6E9 038E
8FA6EA 03AB
8FA6EC 038F
8FA6F1 03AC
8FA6F2 03AD
8FA6F3 03AE
8FA6F4 03AF
8FA6F5 03CA
8FA6F6 0390
8FA6F7 03CC
8FA6F8 03C2
8FA6F9 03CD
8FA6FA 03CB
8FA6FB 03B0
8FA6FC 03CE
8FA7C2 0402
8FA7C3 0403
8FA7C4 0404
8FA7C5 0405
8FA7C6 0406
8FA7C7 0407
8FA7C8 0408
8FA7C9 0409
8FA7CA 040A
8FA7CB 040B
8FA7CC 040C
8FA7CD 040E
8FA7CE 040F
8FA7F2 0452
8FA7F3 0453
8FA7F4 0454
8FA7F5 0455
8FA7F6 0456
8FA7F7 0457
8FA7F8 0458
8FA7F9 0459
8FA7FA 045A
8FA7FB 045B
8FA7FC 045C
8FA7FD 045E
8FA7FE 045F
8FA9A1 00C6
8FA9A2 0110
8FA9A4 0126
8FA9A6 0132
8FA9A8 0141
8FA9A9 013F
8FA9AB 014A
8FA9AC 00D8
8FA9AD 0152
8FA9AF 0166
8FA9B0 00DE
8FA9C1 00E6
8FA9C2 0111
8FA9C3 00F0
8FA9C4 0127
8FA9C5 0131
8FA9C6 0133
8FA9C7 0138
8FA9C8 0142
8FA9C9 0140
8FA9CA 0149
8FA9CB 014B
8FA9CC 00F8
8FA9CD 0153
8FA9CE 00DF
8FA9CF 0167
8FA9D0 00FE
8FAAA1 00C1
8FAAA2 00C0
8FAAA3 00C4
8FAAA4 00C2
8FAAA5 0102
8FAAA6 01CD
8FAAA7 0100
8FAAA8 0104
8FAAA9 00C5
8FAAAA 00C3
8FAAAB 0106
8FAAAC 0108
8FAAAD 010C
8FAAAE 00C7
8FAAAF 010A
8FAAB0 010E
8FAAB1 00C9
8FAAB2 00C8
8FAAB3 00CB
8FAAB4 00CA
8FAAB5 011A
8FAAB6 0116
8FAAB7 0112
8FAAB8 0118
8FAABA 011C
8FAABB 011E
8FAABC 0122
8FAABD 0120
8FAABE 0124
8FAABF 00CD
8FAAC0 00CC
8FAAC1 00CF
8FAAC2 00CE
8FAAC3 01CF
8FAAC4 0130
8FAAC5 012A
8FAAC6 012E
8FAAC7 0128
8FAAC8 0134
8FAAC9 0136
8FAACA 0139
8FAACB 013D
8FAACC 013B
8FAACD 0143
8FAACE 0147
8FAACF 0145
8FAAD0 00D1
8FAAD1 00D3
8FAAD2 00D2
8FAAD3 00D6
8FAAD4 00D4
8FAAD5 01D1
8FAAD6 0150
8FAAD7 014C
8FAAD8 00D5
8FAAD9 0154
8FAADA 0158
8FAADB 0156
8FAADC 015A
8FAADD 015C
8FAADE 0160
8FAADF 015E
8FAAE0 0164
8FAAE1 0162
8FAAE2 00DA
8FAAE3 00D9
8FAAE4 00DC
8FAAE5 00DB
8FAAE6 016C
8FAAE7 01D3
8FAAE8 0170
8FAAE9 016A
8FAAEA 0172
8FAAEB 016E
8FAAEC 0168
8FAAED 01D7
8FAAEE 01DB
8FAAEF 01D9
8FAAF0 01D5
8FAAF1 0174
8FAAF2 00DD
8FAAF3 0178
8FAAF4 0176
8FAAF5 0179
8FAAF6 017D
8FAAF7 017B
8FABA1 00E1
8FABA2 00E0
8FABA3 00E4
8FABA4 00E2
8FABA5 0103
8FABA6 01CE
8FABA7 0101
8FABA8 0105
8FABA9 00E5
8FABAA 00E3
8FABAB 0107
8FABAC 0109
8FABAD 010D
8FABAE 00E7
8FABAF 010B
8FABB0 010F
8FABB1 00E9
8FABB2 00E8
8FABB3 00EB
8FABB4 00EA
8FABB5 011B
8FABB6 0117
8FABB7 0113
8FABB8 0119
8FABB9 01F5
8FABBA 011D
8FABBB 011F
8FABBD 0121
8FABBE 0125
8FABBF 00ED
8FABC0 00EC
8FABC1 00EF
8FABC2 00EE
8FABC3 01D0
8FABC5 012B
8FABC6 012F
8FABC7 0129
8FABC8 0135
8FABC9 0137
8FABCA 013A
8FABCB 013E
8FABCC 013C
8FABCD 0144
8FABCE 0148
8FABCF 0146
8FABD0 00F1
8FABD1 00F3
8FABD2 00F2
8FABD3 00F6
8FABD4 00F4
8FABD5 01D2
8FABD6 0151
8FABD7 014D
8FABD8 00F5
8FABD9 0155
8FABDA 0159
8FABDB 0157
8FABDC 015B
8FABDD 015D
8FABDE 0161
8FABDF 015F
8FABE0 0165
8FABE1 0163
8FABE2 00FA
8FABE3 00F9
8FABE4 00FC
8FABE5 00FB
8FABE6 016D
8FABE7 01D4
8FABE8 0171
8FABE9 016B
8FABEA 0173
8FABEB 016F
8FABEC 0169
8FABED 01D8
8FABEE 01DC
8FABEF 01DA
8FABF0 01D6
8FABF1 0175
8FABF2 00FD
8FABF3 00FF
8FABF4 0177
8FABF5 017A
8FABF6 017E
8FABF7 017C
8FB0A1 4E02
8FB0A2 4E04
8FB0A3 4E05
8FB0A4 4E0C
8FB0A5 4E12
8FB0A6 4E1F
8FB0A7 4E23
8FB0A8 4E24
8FB0A9 4E28
8FB0AA 4E2B
8FB0AB 4E2E
8FB0AC 4E2F
8FB0AD 4E30
8FB0AE 4E35
8FB0AF 4E40
8FB0B0 4E41
8FB0B1 4E44
8FB0B2 4E47
8FB0B3 4E51
8FB0B4 4E5A
8FB0B5 4E5C
8FB0B6 4E63
8FB0B7 4E68
8FB0B8 4E69
8FB0B9 4E74
8FB0BA 4E75
8FB0BB 4E79
8FB0BC 4E7F
8FB0BD 4E8D
8FB0BE 4E96
8FB0BF 4E97
8FB0C0 4E9D
8FB0C1 4EAF
8FB0C2 4EB9
8FB0C3 4EC3
8FB0C4 4ED0
8FB0C5 4EDA
8FB0C6 4EDB
8FB0C7 4EE0
8FB0C8 4EE1
8FB0C9 4EE2
8FB0CA 4EE8
8FB0CB 4EEF
8FB0CC 4EF1
8FB0CD 4EF3
8FB0CE 4EF5
8FB0CF 4EFD
8FB0D0 4EFE
8FB0D1 4EFF
8FB0D2 4F00
8FB0D3 4F02
8FB0D4 4F03
8FB0D5 4F08
8FB0D6 4F0B
8FB0D7 4F0C
8FB0D8 4F12
8FB0D9 4F15
8FB0DA 4F16
8FB0DB 4F17
8FB0DC 4F19
8FB0DD 4F2E
8FB0DE 4F31
8FB0DF 4F60
8FB0E0 4F33
8FB0E1 4F35
8FB0E2 4F37
8FB0E3 4F39
8FB0E4 4F3B
8FB0E5 4F3E
8FB0E6 4F40
8FB0E7 4F42
8FB0E8 4F48
8FB0E9 4F49
8FB0EA 4F4B
8FB0EB 4F4C
8FB0EC 4F52
8FB0ED 4F54
8FB0EE 4F56
8FB0EF 4F58
8FB0F0 4F5F
8FB0F1 4F63
8FB0F2 4F6A
8FB0F3 4F6C
8FB0F4 4F6E
8FB0F5 4F71
8FB0F6 4F77
8FB0F7 4F78
8FB0F8 4F79
8FB0F9 4F7A
8FB0FA 4F7D
8FB0FB 4F7E
8FB0FC 4F81
8FB0FD 4F82
8FB0FE 4F84
8FB1A1 4F85
8FB1A2 4F89
8FB1A3 4F8A
8FB1A4 4F8C
8FB1A5 4F8E
8FB1A6 4F90
8FB1A7 4F92
8FB1A8 4F93
8FB1A9 4F94
8FB1AA 4F97
8FB1AB 4F99
8FB1AC 4F9A
8FB1AD 4F9E
8FB1AE 4F9F
8FB1AF 4FB2
8FB1B0 4FB7
8FB1B1 4FB9
8FB1B2 4FBB
8FB1B3 4FBC
8FB1B4 4FBD
8FB1B5 4FBE
8FB1B6 4FC0
8FB1B7 4FC1
8FB1B8 4FC5
8FB1B9 4FC6
8FB1BA 4FC8
8FB1BB 4FC9
8FB1BC 4FCB
8FB1BD 4FCC
8FB1BE 4FCD
8FB1BF 4FCF
8FB1C0 4FD2
8FB1C1 4FDC
8FB1C2 4FE0
8FB1C3 4FE2
8FB1C4 4FF0
8FB1C5 4FF2
8FB1C6 4FFC
8FB1C7 4FFD
8FB1C8 4FFF
8FB1C9 5000
8FB1CA 5001
8FB1CB 5004
8FB1CC 5007
8FB1CD 500A
8FB1CE 500C
8FB1CF 500E
8FB1D0 5010
8FB1D1 5013
8FB1D2 5017
8FB1D3 5018
8FB1D4 501B
8FB1D5 501C
8FB1D6 501D
8FB1D7 501E
8FB1D8 5022
8FB1D9 5027
8FB1DA 502E
8FB1DB 5030
8FB1DC 5032
8FB1DD 5033
8FB1DE 5035
8FB1DF 5040
8FB1E0 5041
8FB1E1 5042
8FB1E2 5045
8FB1E3 5046
8FB1E4 504A
8FB1E5 504C
8FB1E6 504E
8FB1E7 5051
8FB1E8 5052
8FB1E9 5053
8FB1EA 5057
8FB1EB 5059
8FB1EC 505F
8FB1ED 5060
8FB1EE 5062
8FB1EF 5063
8FB1F0 5066
8FB1F1 5067
8FB1F2 506A
8FB1F3 506D
8FB1F4 5070
8FB1F5 5071
8FB1F6 503B
8FB1F7 5081
8FB1F8 5083
8FB1F9 5084
8FB1FA 5086
8FB1FB 508A
8FB1FC 508E
8FB1FD 508F
8FB1FE 5090
8FB2A1 5092
8FB2A2 5093
8FB2A3 5094
8FB2A4 5096
8FB2A5 509B
8FB2A6 509C
8FB2A7 509E
8FB2A8 509F
8FB2A9 50A0
8FB2AA 50A1
8FB2AB 50A2
8FB2AC 50AA
8FB2AD 50AF
8FB2AE 50B0
8FB2AF 50B9
8FB2B0 50BA
8FB2B1 50BD
8FB2B2 50C0
8FB2B3 50C3
8FB2B4 50C4
8FB2B5 50C7
8FB2B6 50CC
8FB2B7 50CE
8FB2B8 50D0
8FB2B9 50D3
8FB2BA 50D4
8FB2BB 50D8
8FB2BC 50DC
8FB2BD 50DD
8FB2BE 50DF
8FB2BF 50E2
8FB2C0 50E4
8FB2C1 50E6
8FB2C2 50E8
8FB2C3 50E9
8FB2C4 50EF
8FB2C5 50F1
8FB2C6 50F6
8FB2C7 50FA
8FB2C8 50FE
8FB2C9 5103
8FB2CA 5106
8FB2CB 5107
8FB2CC 5108
8FB2CD 510B
8FB2CE 510C
8FB2CF 510D
8FB2D0 510E
8FB2D1 50F2
8FB2D2 5110
8FB2D3 5117
8FB2D4 5119
8FB2D5 511B
8FB2D6 511C
8FB2D7 511D
8FB2D8 511E
8FB2D9 5123
8FB2DA 5127
8FB2DB 5128
8FB2DC 512C
8FB2DD 512D
8FB2DE 512F
8FB2DF 5131
8FB2E0 5133
8FB2E1 5134
8FB2E2 5135
8FB2E3 5138
8FB2E4 5139
8FB2E5 5142
8FB2E6 514A
8FB2E7 514F
8FB2E8 5153
8FB2E9 5155
8FB2EA 5157
8FB2EB 5158
8FB2EC 515F
8FB2ED 5164
8FB2EE 5166
8FB2EF 517E
8FB2F0 5183
8FB2F1 5184
8FB2F2 518B
8FB2F3 518E
8FB2F4 5198
8FB2F5 519D
8FB2F6 51A1
8FB2F7 51A3
8FB2F8 51AD
8FB2F9 51B8
8FB2FA 51BA
8FB2FB 51BC
8FB2FC 51BE
8FB2FD 51BF
8FB2FE 51C2
8FB3A1 51C8
8FB3A2 51CF
8FB3A3 51D1
8FB3A4 51D2
8FB3A5 51D3
8FB3A6 51D5
8FB3A7 51D8
8FB3A8 51DE
8FB3A9 51E2
8FB3AA 51E5
8FB3AB 51EE
8FB3AC 51F2
8FB3AD 51F3
8FB3AE 51F4
8FB3AF 51F7
8FB3B0 5201
8FB3B1 5202
8FB3B2 5205
8FB3B3 5212
8FB3B4 5213
8FB3B5 5215
8FB3B6 5216
8FB3B7 5218
8FB3B8 5222
8FB3B9 5228
8FB3BA 5231
8FB3BB 5232
8FB3BC 5235
8FB3BD 523C
8FB3BE 5245
8FB3BF 5249
8FB3C0 5255
8FB3C1 5257
8FB3C2 5258
8FB3C3 525A
8FB3C4 525C
8FB3C5 525F
8FB3C6 5260
8FB3C7 5261
8FB3C8 5266
8FB3C9 526E
8FB3CA 5277
8FB3CB 5278
8FB3CC 5279
8FB3CD 5280
8FB3CE 5282
8FB3CF 5285
8FB3D0 528A
8FB3D1 528C
8FB3D2 5293
8FB3D3 5295
8FB3D4 5296
8FB3D5 5297
8FB3D6 5298
8FB3D7 529A
8FB3D8 529C
8FB3D9 52A4
8FB3DA 52A5
8FB3DB 52A6
8FB3DC 52A7
8FB3DD 52AF
8FB3DE 52B0
8FB3DF 52B6
8FB3E0 52B7
8FB3E1 52B8
8FB3E2 52BA
8FB3E3 52BB
8FB3E4 52BD
8FB3E5 52C0
8FB3E6 52C4
8FB3E7 52C6
8FB3E8 52C8
8FB3E9 52CC
8FB3EA 52CF
8FB3EB 52D1
8FB3EC 52D4
8FB3ED 52D6
8FB3EE 52DB
8FB3EF 52DC
8FB3F0 52E1
8FB3F1 52E5
8FB3F2 52E8
8FB3F3 52E9
8FB3F4 52EA
8FB3F5 52EC
8FB3F6 52F0
8FB3F7 52F1
8FB3F8 52F4
8FB3F9 52F6
8FB3FA 52F7
8FB3FB 5300
8FB3FC 5303
8FB3FD 530A
8FB3FE 530B
8FB4A1 530C
8FB4A2 5311
8FB4A3 5313
8FB4A4 5318
8FB4A5 531B
8FB4A6 531C
8FB4A7 531E
8FB4A8 531F
8FB4A9 5325
8FB4AA 5327
8FB4AB 5328
8FB4AC 5329
8FB4AD 532B
8FB4AE 532C
8FB4AF 532D
8FB4B0 5330
8FB4B1 5332
8FB4B2 5335
8FB4B3 533C
8FB4B4 533D
8FB4B5 533E
8FB4B6 5342
8FB4B7 534C
8FB4B8 534B
8FB4B9 5359
8FB4BA 535B
8FB4BB 5361
8FB4BC 5363
8FB4BD 5365
8FB4BE 536C
8FB4BF 536D
8FB4C0 5372
8FB4C1 5379
8FB4C2 537E
8FB4C3 5383
8FB4C4 5387
8FB4C5 5388
8FB4C6 538E
8FB4C7 5393
8FB4C8 5394
8FB4C9 5399
8FB4CA 539D
8FB4CB 53A1
8FB4CC 53A4
8FB4CD 53AA
8FB4CE 53AB
8FB4CF 53AF
8FB4D0 53B2
8FB4D1 53B4
8FB4D2 53B5
8FB4D3 53B7
8FB4D4 53B8
8FB4D5 53BA
8FB4D6 53BD
8FB4D7 53C0
8FB4D8 53C5
8FB4D9 53CF
8FB4DA 53D2
8FB4DB 53D3
8FB4DC 53D5
8FB4DD 53DA
8FB4DE 53DD
8FB4DF 53DE
8FB4E0 53E0
8FB4E1 53E6
8FB4E2 53E7
8FB4E3 53F5
8FB4E4 5402
8FB4E5 5413
8FB4E6 541A
8FB4E7 5421
8FB4E8 5427
8FB4E9 5428
8FB4EA 542A
8FB4EB 542F
8FB4EC 5431
8FB4ED 5434
8FB4EE 5435
8FB4EF 5443
8FB4F0 5444
8FB4F1 5447
8FB4F2 544D
8FB4F3 544F
8FB4F4 545E
8FB4F5 5462
8FB4F6 5464
8FB4F7 5466
8FB4F8 5467
8FB4F9 5469
8FB4FA 546B
8FB4FB 546D
8FB4FC 546E
8FB4FD 5474
8FB4FE 547F
8FB5A1 5481
8FB5A2 5483
8FB5A3 5485
8FB5A4 5488
8FB5A5 5489
8FB5A6 548D
8FB5A7 5491
8FB5A8 5495
8FB5A9 5496
8FB5AA 549C
8FB5AB 549F
8FB5AC 54A1
8FB5AD 54A6
8FB5AE 54A7
8FB5AF 54A9
8FB5B0 54AA
8FB5B1 54AD
8FB5B2 54AE
8FB5B3 54B1
8FB5B4 54B7
8FB5B5 54B9
8FB5B6 54BA
8FB5B7 54BB
8FB5B8 54BF
8FB5B9 54C6
8FB5BA 54CA
8FB5BB 54CD
8FB5BC 54CE
8FB5BD 54E0
8FB5BE 54EA
8FB5BF 54EC
8FB5C0 54EF
8FB5C1 54F6
8FB5C2 54FC
8FB5C3 54FE
8FB5C4 54FF
8FB5C5 5500
8FB5C6 5501
8FB5C7 5505
8FB5C8 5508
8FB5C9 5509
8FB5CA 550C
8FB5CB 550D
8FB5CC 550E
8FB5CD 5515
8FB5CE 552A
8FB5CF 552B
8FB5D0 5532
8FB5D1 5535
8FB5D2 5536
8FB5D3 553B
8FB5D4 553C
8FB5D5 553D
8FB5D6 5541
8FB5D7 5547
8FB5D8 5549
8FB5D9 554A
8FB5DA 554D
8FB5DB 5550
8FB5DC 5551
8FB5DD 5558
8FB5DE 555A
8FB5DF 555B
8FB5E0 555E
8FB5E1 5560
8FB5E2 5561
8FB5E3 5564
8FB5E4 5566
8FB5E5 557F
8FB5E6 5581
8FB5E7 5582
8FB5E8 5586
8FB5E9 5588
8FB5EA 558E
8FB5EB 558F
8FB5EC 5591
8FB5ED 5592
8FB5EE 5593
8FB5EF 5594
8FB5F0 5597
8FB5F1 55A3
8FB5F2 55A4
8FB5F3 55AD
8FB5F4 55B2
8FB5F5 55BF
8FB5F6 55C1
8FB5F7 55C3
8FB5F8 55C6
8FB5F9 55C9
8FB5FA 55CB
8FB5FB 55CC
8FB5FC 55CE
8FB5FD 55D1
8FB5FE 55D2
8FB6A1 55D3
8FB6A2 55D7
8FB6A3 55D8
8FB6A4 55DB
8FB6A5 55DE
8FB6A6 55E2
8FB6A7 55E9
8FB6A8 55F6
8FB6A9 55FF
8FB6AA 5605
8FB6AB 5608
8FB6AC 560A
8FB6AD 560D
8FB6AE 560E
8FB6AF 560F
8FB6B0 5610
8FB6B1 5611
8FB6B2 5612
8FB6B3 5619
8FB6B4 562C
8FB6B5 5630
8FB6B6 5633
8FB6B7 5635
8FB6B8 5637
8FB6B9 5639
8FB6BA 563B
8FB6BB 563C
8FB6BC 563D
8FB6BD 563F
8FB6BE 5640
8FB6BF 5641
8FB6C0 5643
8FB6C1 5644
8FB6C2 5646
8FB6C3 5649
8FB6C4 564B
8FB6C5 564D
8FB6C6 564F
8FB6C7 5654
8FB6C8 565E
8FB6C9 5660
8FB6CA 5661
8FB6CB 5662
8FB6CC 5663
8FB6CD 5666
8FB6CE 5669
8FB6CF 566D
8FB6D0 566F
8FB6D1 5671
8FB6D2 5672
8FB6D3 5675
8FB6D4 5684
8FB6D5 5685
8FB6D6 5688
8FB6D7 568B
8FB6D8 568C
8FB6D9 5695
8FB6DA 5699
8FB6DB 569A
8FB6DC 569D
8FB6DD 569E
8FB6DE 569F
8FB6DF 56A6
8FB6E0 56A7
8FB6E1 56A8
8FB6E2 56A9
8FB6E3 56AB
8FB6E4 56AC
8FB6E5 56AD
8FB6E6 56B1
8FB6E7 56B3
8FB6E8 56B7
8FB6E9 56BE
8FB6EA 56C5
8FB6EB 56C9
8FB6EC 56CA
8FB6ED 56CB
8FB6EE 56CF
8FB6EF 56D0
8FB6F0 56CC
8FB6F1 56CD
8FB6F2 56D9
8FB6F3 56DC
8FB6F4 56DD
8FB6F5 56DF
8FB6F6 56E1
8FB6F7 56E4
8FB6F8 56E5
8FB6F9 56E6
8FB6FA 56E7
8FB6FB 56E8
8FB6FC 56F1
8FB6FD 56EB
8FB6FE 56ED
8FB7A1 56F6
8FB7A2 56F7
8FB7A3 5701
8FB7A4 5702
8FB7A5 5707
8FB7A6 570A
8FB7A7 570C
8FB7A8 5711
8FB7A9 5715
8FB7AA 571A
8FB7AB 571B
8FB7AC 571D
8FB7AD 5720
8FB7AE 5722
8FB7AF 5723
8FB7B0 5724
8FB7B1 5725
8FB7B2 5729
8FB7B3 572A
8FB7B4 572C
8FB7B5 572E
8FB7B6 572F
8FB7B7 5733
8FB7B8 5734
8FB7B9 573D
8FB7BA 573E
8FB7BB 573F
8FB7BC 5745
8FB7BD 5746
8FB7BE 574C
8FB7BF 574D
8FB7C0 5752
8FB7C1 5762
8FB7C2 5765
8FB7C3 5767
8FB7C4 5768
8FB7C5 576B
8FB7C6 576D
8FB7C7 576E
8FB7C8 576F
8FB7C9 5770
8FB7CA 5771
8FB7CB 5773
8FB7CC 5774
8FB7CD 5775
8FB7CE 5777
8FB7CF 5779
8FB7D0 577A
8FB7D1 577B
8FB7D2 577C
8FB7D3 577E
8FB7D4 5781
8FB7D5 5783
8FB7D6 578C
8FB7D7 5794
8FB7D8 5797
8FB7D9 5799
8FB7DA 579A
8FB7DB 579C
8FB7DC 579D
8FB7DD 579E
8FB7DE 579F
8FB7DF 57A1
8FB7E0 5795
8FB7E1 57A7
8FB7E2 57A8
8FB7E3 57A9
8FB7E4 57AC
8FB7E5 57B8
8FB7E6 57BD
8FB7E7 57C7
8FB7E8 57C8
8FB7E9 57CC
8FB7EA 57CF
8FB7EB 57D5
8FB7EC 57DD
8FB7ED 57DE
8FB7EE 57E4
8FB7EF 57E6
8FB7F0 57E7
8FB7F1 57E9
8FB7F2 57ED
8FB7F3 57F0
8FB7F4 57F5
8FB7F5 57F6
8FB7F6 57F8
8FB7F7 57FD
8FB7F8 57FE
8FB7F9 57FF
8FB7FA 5803
8FB7FB 5804
8FB7FC 5808
8FB7FD 5809
8FB7FE 57E1
8FB8A1 580C
8FB8A2 580D
8FB8A3 581B
8FB8A4 581E
8FB8A5 581F
8FB8A6 5820
8FB8A7 5826
8FB8A8 5827
8FB8A9 582D
8FB8AA 5832
8FB8AB 5839
8FB8AC 583F
8FB8AD 5849
8FB8AE 584C
8FB8AF 584D
8FB8B0 584F
8FB8B1 5850
8FB8B2 5855
8FB8B3 585F
8FB8B4 5861
8FB8B5 5864
8FB8B6 5867
8FB8B7 5868
8FB8B8 5878
8FB8B9 587C
8FB8BA 587F
8FB8BB 5880
8FB8BC 5881
8FB8BD 5887
8FB8BE 5888
8FB8BF 5889
8FB8C0 588A
8FB8C1 588C
8FB8C2 588D
8FB8C3 588F
8FB8C4 5890
8FB8C5 5894
8FB8C6 5896
8FB8C7 589D
8FB8C8 58A0
8FB8C9 58A1
8FB8CA 58A2
8FB8CB 58A6
8FB8CC 58A9
8FB8CD 58B1
8FB8CE 58B2
8FB8CF 58C4
8FB8D0 58BC
8FB8D1 58C2
8FB8D2 58C8
8FB8D3 58CD
8FB8D4 58CE
8FB8D5 58D0
8FB8D6 58D2
8FB8D7 58D4
8FB8D8 58D6
8FB8D9 58DA
8FB8DA 58DD
8FB8DB 58E1
8FB8DC 58E2
8FB8DD 58E9
8FB8DE 58F3
8FB8DF 5905
8FB8E0 5906
8FB8E1 590B
8FB8E2 590C
8FB8E3 5912
8FB8E4 5913
8FB8E5 5914
8FB8E6 8641
8FB8E7 591D
8FB8E8 5921
8FB8E9 5923
8FB8EA 5924
8FB8EB 5928
8FB8EC 592F
8FB8ED 5930
8FB8EE 5933
8FB8EF 5935
8FB8F0 5936
8FB8F1 593F
8FB8F2 5943
8FB8F3 5946
8FB8F4 5952
8FB8F5 5953
8FB8F6 5959
8FB8F7 595B
8FB8F8 595D
8FB8F9 595E
8FB8FA 595F
8FB8FB 5961
8FB8FC 5963
8FB8FD 596B
8FB8FE 596D
8FB9A1 596F
8FB9A2 5972
8FB9A3 5975
8FB9A4 5976
8FB9A5 5979
8FB9A6 597B
8FB9A7 597C
8FB9A8 598B
8FB9A9 598C
8FB9AA 598E
8FB9AB 5992
8FB9AC 5995
8FB9AD 5997
8FB9AE 599F
8FB9AF 59A4
8FB9B0 59A7
8FB9B1 59AD
8FB9B2 59AE
8FB9B3 59AF
8FB9B4 59B0
8FB9B5 59B3
8FB9B6 59B7
8FB9B7 59BA
8FB9B8 59BC
8FB9B9 59C1
8FB9BA 59C3
8FB9BB 59C4
8FB9BC 59C8
8FB9BD 59CA
8FB9BE 59CD
8FB9BF 59D2
8FB9C0 59DD
8FB9C1 59DE
8FB9C2 59DF
8FB9C3 59E3
8FB9C4 59E4
8FB9C5 59E7
8FB9C6 59EE
8FB9C7 59EF
8FB9C8 59F1
8FB9C9 59F2
8FB9CA 59F4
8FB9CB 59F7
8FB9CC 5A00
8FB9CD 5A04
8FB9CE 5A0C
8FB9CF 5A0D
8FB9D0 5A0E
8FB9D1 5A12
8FB9D2 5A13
8FB9D3 5A1E
8FB9D4 5A23
8FB9D5 5A24
8FB9D6 5A27
8FB9D7 5A28
8FB9D8 5A2A
8FB9D9 5A2D
8FB9DA 5A30
8FB9DB 5A44
8FB9DC 5A45
8FB9DD 5A47
8FB9DE 5A48
8FB9DF 5A4C
8FB9E0 5A50
8FB9E1 5A55
8FB9E2 5A5E
8FB9E3 5A63
8FB9E4 5A65
8FB9E5 5A67
8FB9E6 5A6D
8FB9E7 5A77
8FB9E8 5A7A
8FB9E9 5A7B
8FB9EA 5A7E
8FB9EB 5A8B
8FB9EC 5A90
8FB9ED 5A93
8FB9EE 5A96
8FB9EF 5A99
8FB9F0 5A9C
8FB9F1 5A9E
8FB9F2 5A9F
8FB9F3 5AA0
8FB9F4 5AA2
8FB9F5 5AA7
8FB9F6 5AAC
8FB9F7 5AB1
8FB9F8 5AB2
8FB9F9 5AB3
8FB9FA 5AB5
8FB9FB 5AB8
8FB9FC 5ABA
8FB9FD 5ABB
8FB9FE 5ABF
8FBAA1 5AC4
8FBAA2 5AC6
8FBAA3 5AC8
8FBAA4 5ACF
8FBAA5 5ADA
8FBAA6 5ADC
8FBAA7 5AE0
8FBAA8 5AE5
8FBAA9 5AEA
8FBAAA 5AEE
8FBAAB 5AF5
8FBAAC 5AF6
8FBAAD 5AFD
8FBAAE 5B00
8FBAAF 5B01
8FBAB0 5B08
8FBAB1 5B17
8FBAB2 5B34
8FBAB3 5B19
8FBAB4 5B1B
8FBAB5 5B1D
8FBAB6 5B21
8FBAB7 5B25
8FBAB8 5B2D
8FBAB9 5B38
8FBABA 5B41
8FBABB 5B4B
8FBABC 5B4C
8FBABD 5B52
8FBABE 5B56
8FBABF 5B5E
8FBAC0 5B68
8FBAC1 5B6E
8FBAC2 5B6F
8FBAC3 5B7C
8FBAC4 5B7D
8FBAC5 5B7E
8FBAC6 5B7F
8FBAC7 5B81
8FBAC8 5B84
8FBAC9 5B86
8FBACA 5B8A
8FBACB 5B8E
8FBACC 5B90
8FBACD 5B91
8FBACE 5B93
8FBACF 5B94
8FBAD0 5B96
8FBAD1 5BA8
8FBAD2 5BA9
8FBAD3 5BAC
8FBAD4 5BAD
8FBAD5 5BAF
8FBAD6 5BB1
8FBAD7 5BB2
8FBAD8 5BB7
8FBAD9 5BBA
8FBADA 5BBC
8FBADB 5BC0
8FBADC 5BC1
8FBADD 5BCD
8FBADE 5BCF
8FBADF 5BD6
8FBAE0 5BD7
8FBAE1 5BD8
8FBAE2 5BD9
8FBAE3 5BDA
8FBAE4 5BE0
8FBAE5 5BEF
8FBAE6 5BF1
8FBAE7 5BF4
8FBAE8 5BFD
8FBAE9 5C0C
8FBAEA 5C17
8FBAEB 5C1E
8FBAEC 5C1F
8FBAED 5C23
8FBAEE 5C26
8FBAEF 5C29
8FBAF0 5C2B
8FBAF1 5C2C
8FBAF2 5C2E
8FBAF3 5C30
8FBAF4 5C32
8FBAF5 5C35
8FBAF6 5C36
8FBAF7 5C59
8FBAF8 5C5A
8FBAF9 5C5C
8FBAFA 5C62
8FBAFB 5C63
8FBAFC 5C67
8FBAFD 5C68
8FBAFE 5C69
8FBBA1 5C6D
8FBBA2 5C70
8FBBA3 5C74
8FBBA4 5C75
8FBBA5 5C7A
8FBBA6 5C7B
8FBBA7 5C7C
8FBBA8 5C7D
8FBBA9 5C87
8FBBAA 5C88
8FBBAB 5C8A
8FBBAC 5C8F
8FBBAD 5C92
8FBBAE 5C9D
8FBBAF 5C9F
8FBBB0 5CA0
8FBBB1 5CA2
8FBBB2 5CA3
8FBBB3 5CA6
8FBBB4 5CAA
8FBBB5 5CB2
8FBBB6 5CB4
8FBBB7 5CB5
8FBBB8 5CBA
8FBBB9 5CC9
8FBBBA 5CCB
8FBBBB 5CD2
8FBBBC 5CDD
8FBBBD 5CD7
8FBBBE 5CEE
8FBBBF 5CF1
8FBBC0 5CF2
8FBBC1 5CF4
8FBBC2 5D01
8FBBC3 5D06
8FBBC4 5D0D
8FBBC5 5D12
8FBBC6 5D2B
8FBBC7 5D23
8FBBC8 5D24
8FBBC9 5D26
8FBBCA 5D27
8FBBCB 5D31
8FBBCC 5D34
8FBBCD 5D39
8FBBCE 5D3D
8FBBCF 5D3F
8FBBD0 5D42
8FBBD1 5D43
8FBBD2 5D46
8FBBD3 5D48
8FBBD4 5D55
8FBBD5 5D51
8FBBD6 5D59
8FBBD7 5D4A
8FBBD8 5D5F
8FBBD9 5D60
8FBBDA 5D61
8FBBDB 5D62
8FBBDC 5D64
8FBBDD 5D6A
8FBBDE 5D6D
8FBBDF 5D70
8FBBE0 5D79
8FBBE1 5D7A
8FBBE2 5D7E
8FBBE3 5D7F
8FBBE4 5D81
8FBBE5 5D83
8FBBE6 5D88
8FBBE7 5D8A
8FBBE8 5D92
8FBBE9 5D93
8FBBEA 5D94
8FBBEB 5D95
8FBBEC 5D99
8FBBED 5D9B
8FBBEE 5D9F
8FBBEF 5DA0
8FBBF0 5DA7
8FBBF1 5DAB
8FBBF2 5DB0
8FBBF3 5DB4
8FBBF4 5DB8
8FBBF5 5DB9
8FBBF6 5DC3
8FBBF7 5DC7
8FBBF8 5DCB
8FBBF9 5DD0
8FBBFA 5DCE
8FBBFB 5DD8
8FBBFC 5DD9
8FBBFD 5DE0
8FBBFE 5DE4
8FBCA1 5DE9
8FBCA2 5DF8
8FBCA3 5DF9
8FBCA4 5E00
8FBCA5 5E07
8FBCA6 5E0D
8FBCA7 5E12
8FBCA8 5E14
8FBCA9 5E15
8FBCAA 5E18
8FBCAB 5E1F
8FBCAC 5E20
8FBCAD 5E2E
8FBCAE 5E28
8FBCAF 5E32
8FBCB0 5E35
8FBCB1 5E3E
8FBCB2 5E4B
8FBCB3 5E50
8FBCB4 5E49
8FBCB5 5E51
8FBCB6 5E56
8FBCB7 5E58
8FBCB8 5E5B
8FBCB9 5E5C
8FBCBA 5E5E
8FBCBB 5E68
8FBCBC 5E6A
8FBCBD 5E6B
8FBCBE 5E6C
8FBCBF 5E6D
8FBCC0 5E6E
8FBCC1 5E70
8FBCC2 5E80
8FBCC3 5E8B
8FBCC4 5E8E
8FBCC5 5EA2
8FBCC6 5EA4
8FBCC7 5EA5
8FBCC8 5EA8
8FBCC9 5EAA
8FBCCA 5EAC
8FBCCB 5EB1
8FBCCC 5EB3
8FBCCD 5EBD
8FBCCE 5EBE
8FBCCF 5EBF
8FBCD0 5EC6
8FBCD1 5ECC
8FBCD2 5ECB
8FBCD3 5ECE
8FBCD4 5ED1
8FBCD5 5ED2
8FBCD6 5ED4
8FBCD7 5ED5
8FBCD8 5EDC
8FBCD9 5EDE
8FBCDA 5EE5
8FBCDB 5EEB
8FBCDC 5F02
8FBCDD 5F06
8FBCDE 5F07
8FBCDF 5F08
8FBCE0 5F0E
8FBCE1 5F19
8FBCE2 5F1C
8FBCE3 5F1D
8FBCE4 5F21
8FBCE5 5F22
8FBCE6 5F23
8FBCE7 5F24
8FBCE8 5F28
8FBCE9 5F2B
8FBCEA 5F2C
8FBCEB 5F2E
8FBCEC 5F30
8FBCED 5F34
8FBCEE 5F36
8FBCEF 5F3B
8FBCF0 5F3D
8FBCF1 5F3F
8FBCF2 5F40
8FBCF3 5F44
8FBCF4 5F45
8FBCF5 5F47
8FBCF6 5F4D
8FBCF7 5F50
8FBCF8 5F54
8FBCF9 5F58
8FBCFA 5F5B
8FBCFB 5F60
8FBCFC 5F63
8FBCFD 5F64
8FBCFE 5F67
8FBDA1 5F6F
8FBDA2 5F72
8FBDA3 5F74
8FBDA4 5F75
8FBDA5 5F78
8FBDA6 5F7A
8FBDA7 5F7D
8FBDA8 5F7E
8FBDA9 5F89
8FBDAA 5F8D
8FBDAB 5F8F
8FBDAC 5F96
8FBDAD 5F9C
8FBDAE 5F9D
8FBDAF 5FA2
8FBDB0 5FA7
8FBDB1 5FAB
8FBDB2 5FA4
8FBDB3 5FAC
8FBDB4 5FAF
8FBDB5 5FB0
8FBDB6 5FB1
8FBDB7 5FB8
8FBDB8 5FC4
8FBDB9 5FC7
8FBDBA 5FC8
8FBDBB 5FC9
8FBDBC 5FCB
8FBDBD 5FD0
8FBDBE 5FD1
8FBDBF 5FD2
8FBDC0 5FD3
8FBDC1 5FD4
8FBDC2 5FDE
8FBDC3 5FE1
8FBDC4 5FE2
8FBDC5 5FE8
8FBDC6 5FE9
8FBDC7 5FEA
8FBDC8 5FEC
8FBDC9 5FED
8FBDCA 5FEE
8FBDCB 5FEF
8FBDCC 5FF2
8FBDCD 5FF3
8FBDCE 5FF6
8FBDCF 5FFA
8FBDD0 5FFC
8FBDD1 6007
8FBDD2 600A
8FBDD3 600D
8FBDD4 6013
8FBDD5 6014
8FBDD6 6017
8FBDD7 6018
8FBDD8 601A
8FBDD9 601F
8FBDDA 6024
8FBDDB 602D
8FBDDC 6033
8FBDDD 6035
8FBDDE 6040
8FBDDF 6047
8FBDE0 6048
8FBDE1 6049
8FBDE2 604C
8FBDE3 6051
8FBDE4 6054
8FBDE5 6056
8FBDE6 6057
8FBDE7 605D
8FBDE8 6061
8FBDE9 6067
8FBDEA 6071
8FBDEB 607E
8FBDEC 607F
8FBDED 6082
8FBDEE 6086
8FBDEF 6088
8FBDF0 608A
8FBDF1 608E
8FBDF2 6091
8FBDF3 6093
8FBDF4 6095
8FBDF5 6098
8FBDF6 609D
8FBDF7 609E
8FBDF8 60A2
8FBDF9 60A4
8FBDFA 60A5
8FBDFB 60A8
8FBDFC 60B0
8FBDFD 60B1
8FBDFE 60B7
8FBEA1 60BB
8FBEA2 60BE
8FBEA3 60C2
8FBEA4 60C4
8FBEA5 60C8
8FBEA6 60C9
8FBEA7 60CA
8FBEA8 60CB
8FBEA9 60CE
8FBEAA 60CF
8FBEAB 60D4
8FBEAC 60D5
8FBEAD 60D9
8FBEAE 60DB
8FBEAF 60DD
8FBEB0 60DE
8FBEB1 60E2
8FBEB2 60E5
8FBEB3 60F2
8FBEB4 60F5
8FBEB5 60F8
8FBEB6 60FC
8FBEB7 60FD
8FBEB8 6102
8FBEB9 6107
8FBEBA 610A
8FBEBB 610C
8FBEBC 6110
8FBEBD 6111
8FBEBE 6112
8FBEBF 6113
8FBEC0 6114
8FBEC1 6116
8FBEC2 6117
8FBEC3 6119
8FBEC4 611C
8FBEC5 611E
8FBEC6 6122
8FBEC7 612A
8FBEC8 612B
8FBEC9 6130
8FBECA 6131
8FBECB 6135
8FBECC 6136
8FBECD 6137
8FBECE 6139
8FBECF 6141
8FBED0 6145
8FBED1 6146
8FBED2 6149
8FBED3 615E
8FBED4 6160
8FBED5 616C
8FBED6 6172
8FBED7 6178
8FBED8 617B
8FBED9 617C
8FBEDA 617F
8FBEDB 6180
8FBEDC 6181
8FBEDD 6183
8FBEDE 6184
8FBEDF 618B
8FBEE0 618D
8FBEE1 6192
8FBEE2 6193
8FBEE3 6197
8FBEE4 6198
8FBEE5 619C
8FBEE6 619D
8FBEE7 619F
8FBEE8 61A0
8FBEE9 61A5
8FBEEA 61A8
8FBEEB 61AA
8FBEEC 61AD
8FBEED 61B8
8FBEEE 61B9
8FBEEF 61BC
8FBEF0 61C0
8FBEF1 61C1
8FBEF2 61C2
8FBEF3 61CE
8FBEF4 61CF
8FBEF5 61D5
8FBEF6 61DC
8FBEF7 61DD
8FBEF8 61DE
8FBEF9 61DF
8FBEFA 61E1
8FBEFB 61E2
8FBEFC 61E7
8FBEFD 61E9
8FBEFE 61E5
8FBFA1 61EC
8FBFA2 61ED
8FBFA3 61EF
8FBFA4 6201
8FBFA5 6203
8FBFA6 6204
8FBFA7 6207
8FBFA8 6213
8FBFA9 6215
8FBFAA 621C
8FBFAB 6220
8FBFAC 6222
8FBFAD 6223
8FBFAE 6227
8FBFAF 6229
8FBFB0 622B
8FBFB1 6239
8FBFB2 623D
8FBFB3 6242
8FBFB4 6243
8FBFB5 6244
8FBFB6 6246
8FBFB7 624C
8FBFB8 6250
8FBFB9 6251
8FBFBA 6252
8FBFBB 6254
8FBFBC 6256
8FBFBD 625A
8FBFBE 625C
8FBFBF 6264
8FBFC0 626D
8FBFC1 626F
8FBFC2 6273
8FBFC3 627A
8FBFC4 627D
8FBFC5 628D
8FBFC6 628E
8FBFC7 628F
8FBFC8 6290
8FBFC9 62A6
8FBFCA 62A8
8FBFCB 62B3
8FBFCC 62B6
8FBFCD 62B7
8FBFCE 62BA
8FBFCF 62BE
8FBFD0 62BF
8FBFD1 62C4
8FBFD2 62CE
8FBFD3 62D5
8FBFD4 62D6
8FBFD5 62DA
8FBFD6 62EA
8FBFD7 62F2
8FBFD8 62F4
8FBFD9 62FC
8FBFDA 62FD
8FBFDB 6303
8FBFDC 6304
8FBFDD 630A
8FBFDE 630B
8FBFDF 630D
8FBFE0 6310
8FBFE1 6313
8FBFE2 6316
8FBFE3 6318
8FBFE4 6329
8FBFE5 632A
8FBFE6 632D
8FBFE7 6335
8FBFE8 6336
8FBFE9 6339
8FBFEA 633C
8FBFEB 6341
8FBFEC 6342
8FBFED 6343
8FBFEE 6344
8FBFEF 6346
8FBFF0 634A
8FBFF1 634B
8FBFF2 634E
8FBFF3 6352
8FBFF4 6353
8FBFF5 6354
8FBFF6 6358
8FBFF7 635B
8FBFF8 6365
8FBFF9 6366
8FBFFA 636C
8FBFFB 636D
8FBFFC 6371
8FBFFD 6374
8FBFFE 6375
8FC0A1 6378
8FC0A2 637C
8FC0A3 637D
8FC0A4 637F
8FC0A5 6382
8FC0A6 6384
8FC0A7 6387
8FC0A8 638A
8FC0A9 6390
8FC0AA 6394
8FC0AB 6395
8FC0AC 6399
8FC0AD 639A
8FC0AE 639E
8FC0AF 63A4
8FC0B0 63A6
8FC0B1 63AD
8FC0B2 63AE
8FC0B3 63AF
8FC0B4 63BD
8FC0B5 63C1
8FC0B6 63C5
8FC0B7 63C8
8FC0B8 63CE
8FC0B9 63D1
8FC0BA 63D3
8FC0BB 63D4
8FC0BC 63D5
8FC0BD 63DC
8FC0BE 63E0
8FC0BF 63E5
8FC0C0 63EA
8FC0C1 63EC
8FC0C2 63F2
8FC0C3 63F3
8FC0C4 63F5
8FC0C5 63F8
8FC0C6 63F9
8FC0C7 6409
8FC0C8 640A
8FC0C9 6410
8FC0CA 6412
8FC0CB 6414
8FC0CC 6418
8FC0CD 641E
8FC0CE 6420
8FC0CF 6422
8FC0D0 6424
8FC0D1 6425
8FC0D2 6429
8FC0D3 642A
8FC0D4 642F
8FC0D5 6430
8FC0D6 6435
8FC0D7 643D
8FC0D8 643F
8FC0D9 644B
8FC0DA 644F
8FC0DB 6451
8FC0DC 6452
8FC0DD 6453
8FC0DE 6454
8FC0DF 645A
8FC0E0 645B
8FC0E1 645C
8FC0E2 645D
8FC0E3 645F
8FC0E4 6460
8FC0E5 6461
8FC0E6 6463
8FC0E7 646D
8FC0E8 6473
8FC0E9 6474
8FC0EA 647B
8FC0EB 647D
8FC0EC 6485
8FC0ED 6487
8FC0EE 648F
8FC0EF 6490
8FC0F0 6491
8FC0F1 6498
8FC0F2 6499
8FC0F3 649B
8FC0F4 649D
8FC0F5 649F
8FC0F6 64A1
8FC0F7 64A3
8FC0F8 64A6
8FC0F9 64A8
8FC0FA 64AC
8FC0FB 64B3
8FC0FC 64BD
8FC0FD 64BE
8FC0FE 64BF
8FC1A1 64C4
8FC1A2 64C9
8FC1A3 64CA
8FC1A4 64CB
8FC1A5 64CC
8FC1A6 64CE
8FC1A7 64D0
8FC1A8 64D1
8FC1A9 64D5
8FC1AA 64D7
8FC1AB 64E4
8FC1AC 64E5
8FC1AD 64E9
8FC1AE 64EA
8FC1AF 64ED
8FC1B0 64F0
8FC1B1 64F5
8FC1B2 64F7
8FC1B3 64FB
8FC1B4 64FF
8FC1B5 6501
8FC1B6 6504
8FC1B7 6508
8FC1B8 6509
8FC1B9 650A
8FC1BA 650F
8FC1BB 6513
8FC1BC 6514
8FC1BD 6516
8FC1BE 6519
8FC1BF 651B
8FC1C0 651E
8FC1C1 651F
8FC1C2 6522
8FC1C3 6526
8FC1C4 6529
8FC1C5 652E
8FC1C6 6531
8FC1C7 653A
8FC1C8 653C
8FC1C9 653D
8FC1CA 6543
8FC1CB 6547
8FC1CC 6549
8FC1CD 6550
8FC1CE 6552
8FC1CF 6554
8FC1D0 655F
8FC1D1 6560
8FC1D2 6567
8FC1D3 656B
8FC1D4 657A
8FC1D5 657D
8FC1D6 6581
8FC1D7 6585
8FC1D8 658A
8FC1D9 6592
8FC1DA 6595
8FC1DB 6598
8FC1DC 659D
8FC1DD 65A0
8FC1DE 65A3
8FC1DF 65A6
8FC1E0 65AE
8FC1E1 65B2
8FC1E2 65B3
8FC1E3 65B4
8FC1E4 65BF
8FC1E5 65C2
8FC1E6 65C8
8FC1E7 65C9
8FC1E8 65CE
8FC1E9 65D0
8FC1EA 65D4
8FC1EB 65D6
8FC1EC 65D8
8FC1ED 65DF
8FC1EE 65F0
8FC1EF 65F2
8FC1F0 65F4
8FC1F1 65F5
8FC1F2 65F9
8FC1F3 65FE
8FC1F4 65FF
8FC1F5 6600
8FC1F6 6604
8FC1F7 6608
8FC1F8 6609
8FC1F9 660D
8FC1FA 6611
8FC1FB 6612
8FC1FC 6615
8FC1FD 6616
8FC1FE 661D
8FC2A1 661E
8FC2A2 6621
8FC2A3 6622
8FC2A4 6623
8FC2A5 6624
8FC2A6 6626
8FC2A7 6629
8FC2A8 662A
8FC2A9 662B
8FC2AA 662C
8FC2AB 662E
8FC2AC 6630
8FC2AD 6631
8FC2AE 6633
8FC2AF 6639
8FC2B0 6637
8FC2B1 6640
8FC2B2 6645
8FC2B3 6646
8FC2B4 664A
8FC2B5 664C
8FC2B6 6651
8FC2B7 664E
8FC2B8 6657
8FC2B9 6658
8FC2BA 6659
8FC2BB 665B
8FC2BC 665C
8FC2BD 6660
8FC2BE 6661
8FC2BF 66FB
8FC2C0 666A
8FC2C1 666B
8FC2C2 666C
8FC2C3 667E
8FC2C4 6673
8FC2C5 6675
8FC2C6 667F
8FC2C7 6677
8FC2C8 6678
8FC2C9 6679
8FC2CA 667B
8FC2CB 6680
8FC2CC 667C
8FC2CD 668B
8FC2CE 668C
8FC2CF 668D
8FC2D0 6690
8FC2D1 6692
8FC2D2 6699
8FC2D3 669A
8FC2D4 669B
8FC2D5 669C
8FC2D6 669F
8FC2D7 66A0
8FC2D8 66A4
8FC2D9 66AD
8FC2DA 66B1
8FC2DB 66B2
8FC2DC 66B5
8FC2DD 66BB
8FC2DE 66BF
8FC2DF 66C0
8FC2E0 66C2
8FC2E1 66C3
8FC2E2 66C8
8FC2E3 66CC
8FC2E4 66CE
8FC2E5 66CF
8FC2E6 66D4
8FC2E7 66DB
8FC2E8 66DF
8FC2E9 66E8
8FC2EA 66EB
8FC2EB 66EC
8FC2EC 66EE
8FC2ED 66FA
8FC2EE 6705
8FC2EF 6707
8FC2F0 670E
8FC2F1 6713
8FC2F2 6719
8FC2F3 671C
8FC2F4 6720
8FC2F5 6722
8FC2F6 6733
8FC2F7 673E
8FC2F8 6745
8FC2F9 6747
8FC2FA 6748
8FC2FB 674C
8FC2FC 6754
8FC2FD 6755
8FC2FE 675D
8FC3A1 6766
8FC3A2 676C
8FC3A3 676E
8FC3A4 6774
8FC3A5 6776
8FC3A6 677B
8FC3A7 6781
8FC3A8 6784
8FC3A9 678E
8FC3AA 678F
8FC3AB 6791
8FC3AC 6793
8FC3AD 6796
8FC3AE 6798
8FC3AF 6799
8FC3B0 679B
8FC3B1 67B0
8FC3B2 67B1
8FC3B3 67B2
8FC3B4 67B5
8FC3B5 67BB
8FC3B6 67BC
8FC3B7 67BD
8FC3B8 67F9
8FC3B9 67C0
8FC3BA 67C2
8FC3BB 67C3
8FC3BC 67C5
8FC3BD 67C8
8FC3BE 67C9
8FC3BF 67D2
8FC3C0 67D7
8FC3C1 67D9
8FC3C2 67DC
8FC3C3 67E1
8FC3C4 67E6
8FC3C5 67F0
8FC3C6 67F2
8FC3C7 67F6
8FC3C8 67F7
8FC3C9 6852
8FC3CA 6814
8FC3CB 6819
8FC3CC 681D
8FC3CD 681F
8FC3CE 6828
8FC3CF 6827
8FC3D0 682C
8FC3D1 682D
8FC3D2 682F
8FC3D3 6830
8FC3D4 6831
8FC3D5 6833
8FC3D6 683B
8FC3D7 683F
8FC3D8 6844
8FC3D9 6845
8FC3DA 684A
8FC3DB 684C
8FC3DC 6855
8FC3DD 6857
8FC3DE 6858
8FC3DF 685B
8FC3E0 686B
8FC3E1 686E
8FC3E2 686F
8FC3E3 6870
8FC3E4 6871
8FC3E5 6872
8FC3E6 6875
8FC3E7 6879
8FC3E8 687A
8FC3E9 687B
8FC3EA 687C
8FC3EB 6882
8FC3EC 6884
8FC3ED 6886
8FC3EE 6888
8FC3EF 6896
8FC3F0 6898
8FC3F1 689A
8FC3F2 689C
8FC3F3 68A1
8FC3F4 68A3
8FC3F5 68A5
8FC3F6 68A9
8FC3F7 68AA
8FC3F8 68AE
8FC3F9 68B2
8FC3FA 68BB
8FC3FB 68C5
8FC3FC 68C8
8FC3FD 68CC
8FC3FE 68CF
8FC4A1 68D0
8FC4A2 68D1
8FC4A3 68D3
8FC4A4 68D6
8FC4A5 68D9
8FC4A6 68DC
8FC4A7 68DD
8FC4A8 68E5
8FC4A9 68E8
8FC4AA 68EA
8FC4AB 68EB
8FC4AC 68EC
8FC4AD 68ED
8FC4AE 68F0
8FC4AF 68F1
8FC4B0 68F5
8FC4B1 68F6
8FC4B2 68FB
8FC4B3 68FC
8FC4B4 68FD
8FC4B5 6906
8FC4B6 6909
8FC4B7 690A
8FC4B8 6910
8FC4B9 6911
8FC4BA 6913
8FC4BB 6916
8FC4BC 6917
8FC4BD 6931
8FC4BE 6933
8FC4BF 6935
8FC4C0 6938
8FC4C1 693B
8FC4C2 6942
8FC4C3 6945
8FC4C4 6949
8FC4C5 694E
8FC4C6 6957
8FC4C7 695B
8FC4C8 6963
8FC4C9 6964
8FC4CA 6965
8FC4CB 6966
8FC4CC 6968
8FC4CD 6969
8FC4CE 696C
8FC4CF 6970
8FC4D0 6971
8FC4D1 6972
8FC4D2 697A
8FC4D3 697B
8FC4D4 697F
8FC4D5 6980
8FC4D6 698D
8FC4D7 6992
8FC4D8 6996
8FC4D9 6998
8FC4DA 69A1
8FC4DB 69A5
8FC4DC 69A6
8FC4DD 69A8
8FC4DE 69AB
8FC4DF 69AD
8FC4E0 69AF
8FC4E1 69B7
8FC4E2 69B8
8FC4E3 69BA
8FC4E4 69BC
8FC4E5 69C5
8FC4E6 69C8
8FC4E7 69D1
8FC4E8 69D6
8FC4E9 69D7
8FC4EA 69E2
8FC4EB 69E5
8FC4EC 69EE
8FC4ED 69EF
8FC4EE 69F1
8FC4EF 69F3
8FC4F0 69F5
8FC4F1 69FE
8FC4F2 6A00
8FC4F3 6A01
8FC4F4 6A03
8FC4F5 6A0F
8FC4F6 6A11
8FC4F7 6A15
8FC4F8 6A1A
8FC4F9 6A1D
8FC4FA 6A20
8FC4FB 6A24
8FC4FC 6A28
8FC4FD 6A30
8FC4FE 6A32
8FC5A1 6A34
8FC5A2 6A37
8FC5A3 6A3B
8FC5A4 6A3E
8FC5A5 6A3F
8FC5A6 6A45
8FC5A7 6A46
8FC5A8 6A49
8FC5A9 6A4A
8FC5AA 6A4E
8FC5AB 6A50
8FC5AC 6A51
8FC5AD 6A52
8FC5AE 6A55
8FC5AF 6A56
8FC5B0 6A5B
8FC5B1 6A64
8FC5B2 6A67
8FC5B3 6A6A
8FC5B4 6A71
8FC5B5 6A73
8FC5B6 6A7E
8FC5B7 6A81
8FC5B8 6A83
8FC5B9 6A86
8FC5BA 6A87
8FC5BB 6A89
8FC5BC 6A8B
8FC5BD 6A91
8FC5BE 6A9B
8FC5BF 6A9D
8FC5C0 6A9E
8FC5C1 6A9F
8FC5C2 6AA5
8FC5C3 6AAB
8FC5C4 6AAF
8FC5C5 6AB0
8FC5C6 6AB1
8FC5C7 6AB4
8FC5C8 6ABD
8FC5C9 6ABE
8FC5CA 6ABF
8FC5CB 6AC6
8FC5CC 6AC9
8FC5CD 6AC8
8FC5CE 6ACC
8FC5CF 6AD0
8FC5D0 6AD4
8FC5D1 6AD5
8FC5D2 6AD6
8FC5D3 6ADC
8FC5D4 6ADD
8FC5D5 6AE4
8FC5D6 6AE7
8FC5D7 6AEC
8FC5D8 6AF0
8FC5D9 6AF1
8FC5DA 6AF2
8FC5DB 6AFC
8FC5DC 6AFD
8FC5DD 6B02
8FC5DE 6B03
8FC5DF 6B06
8FC5E0 6B07
8FC5E1 6B09
8FC5E2 6B0F
8FC5E3 6B10
8FC5E4 6B11
8FC5E5 6B17
8FC5E6 6B1B
8FC5E7 6B1E
8FC5E8 6B24
8FC5E9 6B28
8FC5EA 6B2B
8FC5EB 6B2C
8FC5EC 6B2F
8FC5ED 6B35
8FC5EE 6B36
8FC5EF 6B3B
8FC5F0 6B3F
8FC5F1 6B46
8FC5F2 6B4A
8FC5F3 6B4D
8FC5F4 6B52
8FC5F5 6B56
8FC5F6 6B58
8FC5F7 6B5D
8FC5F8 6B60
8FC5F9 6B67
8FC5FA 6B6B
8FC5FB 6B6E
8FC5FC 6B70
8FC5FD 6B75
8FC5FE 6B7D
8FC6A1 6B7E
8FC6A2 6B82
8FC6A3 6B85
8FC6A4 6B97
8FC6A5 6B9B
8FC6A6 6B9F
8FC6A7 6BA0
8FC6A8 6BA2
8FC6A9 6BA3
8FC6AA 6BA8
8FC6AB 6BA9
8FC6AC 6BAC
8FC6AD 6BAD
8FC6AE 6BAE
8FC6AF 6BB0
8FC6B0 6BB8
8FC6B1 6BB9
8FC6B2 6BBD
8FC6B3 6BBE
8FC6B4 6BC3
8FC6B5 6BC4
8FC6B6 6BC9
8FC6B7 6BCC
8FC6B8 6BD6
8FC6B9 6BDA
8FC6BA 6BE1
8FC6BB 6BE3
8FC6BC 6BE6
8FC6BD 6BE7
8FC6BE 6BEE
8FC6BF 6BF1
8FC6C0 6BF7
8FC6C1 6BF9
8FC6C2 6BFF
8FC6C3 6C02
8FC6C4 6C04
8FC6C5 6C05
8FC6C6 6C09
8FC6C7 6C0D
8FC6C8 6C0E
8FC6C9 6C10
8FC6CA 6C12
8FC6CB 6C19
8FC6CC 6C1F
8FC6CD 6C26
8FC6CE 6C27
8FC6CF 6C28
8FC6D0 6C2C
8FC6D1 6C2E
8FC6D2 6C33
8FC6D3 6C35
8FC6D4 6C36
8FC6D5 6C3A
8FC6D6 6C3B
8FC6D7 6C3F
8FC6D8 6C4A
8FC6D9 6C4B
8FC6DA 6C4D
8FC6DB 6C4F
8FC6DC 6C52
8FC6DD 6C54
8FC6DE 6C59
8FC6DF 6C5B
8FC6E0 6C5C
8FC6E1 6C6B
8FC6E2 6C6D
8FC6E3 6C6F
8FC6E4 6C74
8FC6E5 6C76
8FC6E6 6C78
8FC6E7 6C79
8FC6E8 6C7B
8FC6E9 6C85
8FC6EA 6C86
8FC6EB 6C87
8FC6EC 6C89
8FC6ED 6C94
8FC6EE 6C95
8FC6EF 6C97
8FC6F0 6C98
8FC6F1 6C9C
8FC6F2 6C9F
8FC6F3 6CB0
8FC6F4 6CB2
8FC6F5 6CB4
8FC6F6 6CC2
8FC6F7 6CC6
8FC6F8 6CCD
8FC6F9 6CCF
8FC6FA 6CD0
8FC6FB 6CD1
8FC6FC 6CD2
8FC6FD 6CD4
8FC6FE 6CD6
8FC7A1 6CDA
8FC7A2 6CDC
8FC7A3 6CE0
8FC7A4 6CE7
8FC7A5 6CE9
8FC7A6 6CEB
8FC7A7 6CEC
8FC7A8 6CEE
8FC7A9 6CF2
8FC7AA 6CF4
8FC7AB 6D04
8FC7AC 6D07
8FC7AD 6D0A
8FC7AE 6D0E
8FC7AF 6D0F
8FC7B0 6D11
8FC7B1 6D13
8FC7B2 6D1A
8FC7B3 6D26
8FC7B4 6D27
8FC7B5 6D28
8FC7B6 6C67
8FC7B7 6D2E
8FC7B8 6D2F
8FC7B9 6D31
8FC7BA 6D39
8FC7BB 6D3C
8FC7BC 6D3F
8FC7BD 6D57
8FC7BE 6D5E
8FC7BF 6D5F
8FC7C0 6D61
8FC7C1 6D65
8FC7C2 6D67
8FC7C3 6D6F
8FC7C4 6D70
8FC7C5 6D7C
8FC7C6 6D82
8FC7C7 6D87
8FC7C8 6D91
8FC7C9 6D92
8FC7CA 6D94
8FC7CB 6D96
8FC7CC 6D97
8FC7CD 6D98
8FC7CE 6DAA
8FC7CF 6DAC
8FC7D0 6DB4
8FC7D1 6DB7
8FC7D2 6DB9
8FC7D3 6DBD
8FC7D4 6DBF
8FC7D5 6DC4
8FC7D6 6DC8
8FC7D7 6DCA
8FC7D8 6DCE
8FC7D9 6DCF
8FC7DA 6DD6
8FC7DB 6DDB
8FC7DC 6DDD
8FC7DD 6DDF
8FC7DE 6DE0
8FC7DF 6DE2
8FC7E0 6DE5
8FC7E1 6DE9
8FC7E2 6DEF
8FC7E3 6DF0
8FC7E4 6DF4
8FC7E5 6DF6
8FC7E6 6DFC
8FC7E7 6E00
8FC7E8 6E04
8FC7E9 6E1E
8FC7EA 6E22
8FC7EB 6E27
8FC7EC 6E32
8FC7ED 6E36
8FC7EE 6E39
8FC7EF 6E3B
8FC7F0 6E3C
8FC7F1 6E44
8FC7F2 6E45
8FC7F3 6E48
8FC7F4 6E49
8FC7F5 6E4B
8FC7F6 6E4F
8FC7F7 6E51
8FC7F8 6E52
8FC7F9 6E53
8FC7FA 6E54
8FC7FB 6E57
8FC7FC 6E5C
8FC7FD 6E5D
8FC7FE 6E5E
8FC8A1 6E62
8FC8A2 6E63
8FC8A3 6E68
8FC8A4 6E73
8FC8A5 6E7B
8FC8A6 6E7D
8FC8A7 6E8D
8FC8A8 6E93
8FC8A9 6E99
8FC8AA 6EA0
8FC8AB 6EA7
8FC8AC 6EAD
8FC8AD 6EAE
8FC8AE 6EB1
8FC8AF 6EB3
8FC8B0 6EBB
8FC8B1 6EBF
8FC8B2 6EC0
8FC8B3 6EC1
8FC8B4 6EC3
8FC8B5 6EC7
8FC8B6 6EC8
8FC8B7 6ECA
8FC8B8 6ECD
8FC8B9 6ECE
8FC8BA 6ECF
8FC8BB 6EEB
8FC8BC 6EED
8FC8BD 6EEE
8FC8BE 6EF9
8FC8BF 6EFB
8FC8C0 6EFD
8FC8C1 6F04
8FC8C2 6F08
8FC8C3 6F0A
8FC8C4 6F0C
8FC8C5 6F0D
8FC8C6 6F16
8FC8C7 6F18
8FC8C8 6F1A
8FC8C9 6F1B
8FC8CA 6F26
8FC8CB 6F29
8FC8CC 6F2A
8FC8CD 6F2F
8FC8CE 6F30
8FC8CF 6F33
8FC8D0 6F36
8FC8D1 6F3B
8FC8D2 6F3C
8FC8D3 6F2D
8FC8D4 6F4F
8FC8D5 6F51
8FC8D6 6F52
8FC8D7 6F53
8FC8D8 6F57
8FC8D9 6F59
8FC8DA 6F5A
8FC8DB 6F5D
8FC8DC 6F5E
8FC8DD 6F61
8FC8DE 6F62
8FC8DF 6F68
8FC8E0 6F6C
8FC8E1 6F7D
8FC8E2 6F7E
8FC8E3 6F83
8FC8E4 6F87
8FC8E5 6F88
8FC8E6 6F8B
8FC8E7 6F8C
8FC8E8 6F8D
8FC8E9 6F90
8FC8EA 6F92
8FC8EB 6F93
8FC8EC 6F94
8FC8ED 6F96
8FC8EE 6F9A
8FC8EF 6F9F
8FC8F0 6FA0
8FC8F1 6FA5
8FC8F2 6FA6
8FC8F3 6FA7
8FC8F4 6FA8
8FC8F5 6FAE
8FC8F6 6FAF
8FC8F7 6FB0
8FC8F8 6FB5
8FC8F9 6FB6
8FC8FA 6FBC
8FC8FB 6FC5
8FC8FC 6FC7
8FC8FD 6FC8
8FC8FE 6FCA
8FC9A1 6FDA
8FC9A2 6FDE
8FC9A3 6FE8
8FC9A4 6FE9
8FC9A5 6FF0
8FC9A6 6FF5
8FC9A7 6FF9
8FC9A8 6FFC
8FC9A9 6FFD
8FC9AA 7000
8FC9AB 7005
8FC9AC 7006
8FC9AD 7007
8FC9AE 700D
8FC9AF 7017
8FC9B0 7020
8FC9B1 7023
8FC9B2 702F
8FC9B3 7034
8FC9B4 7037
8FC9B5 7039
8FC9B6 703C
8FC9B7 7043
8FC9B8 7044
8FC9B9 7048
8FC9BA 7049
8FC9BB 704A
8FC9BC 704B
8FC9BD 7054
8FC9BE 7055
8FC9BF 705D
8FC9C0 705E
8FC9C1 704E
8FC9C2 7064
8FC9C3 7065
8FC9C4 706C
8FC9C5 706E
8FC9C6 7075
8FC9C7 7076
8FC9C8 707E
8FC9C9 7081
8FC9CA 7085
8FC9CB 7086
8FC9CC 7094
8FC9CD 7095
8FC9CE 7096
8FC9CF 7097
8FC9D0 7098
8FC9D1 709B
8FC9D2 70A4
8FC9D3 70AB
8FC9D4 70B0
8FC9D5 70B1
8FC9D6 70B4
8FC9D7 70B7
8FC9D8 70CA
8FC9D9 70D1
8FC9DA 70D3
8FC9DB 70D4
8FC9DC 70D5
8FC9DD 70D6
8FC9DE 70D8
8FC9DF 70DC
8FC9E0 70E4
8FC9E1 70FA
8FC9E2 7103
8FC9E3 7104
8FC9E4 7105
8FC9E5 7106
8FC9E6 7107
8FC9E7 710B
8FC9E8 710C
8FC9E9 710F
8FC9EA 711E
8FC9EB 7120
8FC9EC 712B
8FC9ED 712D
8FC9EE 712F
8FC9EF 7130
8FC9F0 7131
8FC9F1 7138
8FC9F2 7141
8FC9F3 7145
8FC9F4 7146
8FC9F5 7147
8FC9F6 714A
8FC9F7 714B
8FC9F8 7150
8FC9F9 7152
8FC9FA 7157
8FC9FB 715A
8FC9FC 715C
8FC9FD 715E
8FC9FE 7160
8FCAA1 7168
8FCAA2 7179
8FCAA3 7180
8FCAA4 7185
8FCAA5 7187
8FCAA6 718C
8FCAA7 7192
8FCAA8 719A
8FCAA9 719B
8FCAAA 71A0
8FCAAB 71A2
8FCAAC 71AF
8FCAAD 71B0
8FCAAE 71B2
8FCAAF 71B3
8FCAB0 71BA
8FCAB1 71BF
8FCAB2 71C0
8FCAB3 71C1
8FCAB4 71C4
8FCAB5 71CB
8FCAB6 71CC
8FCAB7 71D3
8FCAB8 71D6
8FCAB9 71D9
8FCABA 71DA
8FCABB 71DC
8FCABC 71F8
8FCABD 71FE
8FCABE 7200
8FCABF 7207
8FCAC0 7208
8FCAC1 7209
8FCAC2 7213
8FCAC3 7217
8FCAC4 721A
8FCAC5 721D
8FCAC6 721F
8FCAC7 7224
8FCAC8 722B
8FCAC9 722F
8FCACA 7234
8FCACB 7238
8FCACC 7239
8FCACD 7241
8FCACE 7242
8FCACF 7243
8FCAD0 7245
8FCAD1 724E
8FCAD2 724F
8FCAD3 7250
8FCAD4 7253
8FCAD5 7255
8FCAD6 7256
8FCAD7 725A
8FCAD8 725C
8FCAD9 725E
8FCADA 7260
8FCADB 7263
8FCADC 7268
8FCADD 726B
8FCADE 726E
8FCADF 726F
8FCAE0 7271
8FCAE1 7277
8FCAE2 7278
8FCAE3 727B
8FCAE4 727C
8FCAE5 727F
8FCAE6 7284
8FCAE7 7289
8FCAE8 728D
8FCAE9 728E
8FCAEA 7293
8FCAEB 729B
8FCAEC 72A8
8FCAED 72AD
8FCAEE 72AE
8FCAEF 72B1
8FCAF0 72B4
8FCAF1 72BE
8FCAF2 72C1
8FCAF3 72C7
8FCAF4 72C9
8FCAF5 72CC
8FCAF6 72D5
8FCAF7 72D6
8FCAF8 72D8
8FCAF9 72DF
8FCAFA 72E5
8FCAFB 72F3
8FCAFC 72F4
8FCAFD 72FA
8FCAFE 72FB
8FCBA1 72FE
8FCBA2 7302
8FCBA3 7304
8FCBA4 7305
8FCBA5 7307
8FCBA6 730B
8FCBA7 730D
8FCBA8 7312
8FCBA9 7313
8FCBAA 7318
8FCBAB 7319
8FCBAC 731E
8FCBAD 7322
8FCBAE 7324
8FCBAF 7327
8FCBB0 7328
8FCBB1 732C
8FCBB2 7331
8FCBB3 7332
8FCBB4 7335
8FCBB5 733A
8FCBB6 733B
8FCBB7 733D
8FCBB8 7343
8FCBB9 734D
8FCBBA 7350
8FCBBB 7352
8FCBBC 7356
8FCBBD 7358
8FCBBE 735D
8FCBBF 735E
8FCBC0 735F
8FCBC1 7360
8FCBC2 7366
8FCBC3 7367
8FCBC4 7369
8FCBC5 736B
8FCBC6 736C
8FCBC7 736E
8FCBC8 736F
8FCBC9 7371
8FCBCA 7377
8FCBCB 7379
8FCBCC 737C
8FCBCD 7380
8FCBCE 7381
8FCBCF 7383
8FCBD0 7385
8FCBD1 7386
8FCBD2 738E
8FCBD3 7390
8FCBD4 7393
8FCBD5 7395
8FCBD6 7397
8FCBD7 7398
8FCBD8 739C
8FCBD9 739E
8FCBDA 739F
8FCBDB 73A0
8FCBDC 73A2
8FCBDD 73A5
8FCBDE 73A6
8FCBDF 73AA
8FCBE0 73AB
8FCBE1 73AD
8FCBE2 73B5
8FCBE3 73B7
8FCBE4 73B9
8FCBE5 73BC
8FCBE6 73BD
8FCBE7 73BF
8FCBE8 73C5
8FCBE9 73C6
8FCBEA 73C9
8FCBEB 73CB
8FCBEC 73CC
8FCBED 73CF
8FCBEE 73D2
8FCBEF 73D3
8FCBF0 73D6
8FCBF1 73D9
8FCBF2 73DD
8FCBF3 73E1
8FCBF4 73E3
8FCBF5 73E6
8FCBF6 73E7
8FCBF7 73E9
8FCBF8 73F4
8FCBF9 73F5
8FCBFA 73F7
8FCBFB 73F9
8FCBFC 73FA
8FCBFD 73FB
8FCBFE 73FD
8FCCA1 73FF
8FCCA2 7400
8FCCA3 7401
8FCCA4 7404
8FCCA5 7407
8FCCA6 740A
8FCCA7 7411
8FCCA8 741A
8FCCA9 741B
8FCCAA 7424
8FCCAB 7426
8FCCAC 7428
8FCCAD 7429
8FCCAE 742A
8FCCAF 742B
8FCCB0 742C
8FCCB1 742D
8FCCB2 742E
8FCCB3 742F
8FCCB4 7430
8FCCB5 7431
8FCCB6 7439
8FCCB7 7440
8FCCB8 7443
8FCCB9 7444
8FCCBA 7446
8FCCBB 7447
8FCCBC 744B
8FCCBD 744D
8FCCBE 7451
8FCCBF 7452
8FCCC0 7457
8FCCC1 745D
8FCCC2 7462
8FCCC3 7466
8FCCC4 7467
8FCCC5 7468
8FCCC6 746B
8FCCC7 746D
8FCCC8 746E
8FCCC9 7471
8FCCCA 7472
8FCCCB 7480
8FCCCC 7481
8FCCCD 7485
8FCCCE 7486
8FCCCF 7487
8FCCD0 7489
8FCCD1 748F
8FCCD2 7490
8FCCD3 7491
8FCCD4 7492
8FCCD5 7498
8FCCD6 7499
8FCCD7 749A
8FCCD8 749C
8FCCD9 749F
8FCCDA 74A0
8FCCDB 74A1
8FCCDC 74A3
8FCCDD 74A6
8FCCDE 74A8
8FCCDF 74A9
8FCCE0 74AA
8FCCE1 74AB
8FCCE2 74AE
8FCCE3 74AF
8FCCE4 74B1
8FCCE5 74B2
8FCCE6 74B5
8FCCE7 74B9
8FCCE8 74BB
8FCCE9 74BF
8FCCEA 74C8
8FCCEB 74C9
8FCCEC 74CC
8FCCED 74D0
8FCCEE 74D3
8FCCEF 74D8
8FCCF0 74DA
8FCCF1 74DB
8FCCF2 74DE
8FCCF3 74DF
8FCCF4 74E4
8FCCF5 74E8
8FCCF6 74EA
8FCCF7 74EB
8FCCF8 74EF
8FCCF9 74F4
8FCCFA 74FA
8FCCFB 74FB
8FCCFC 74FC
8FCCFD 74FF
8FCCFE 7506
8FCDA1 7512
8FCDA2 7516
8FCDA3 7517
8FCDA4 7520
8FCDA5 7521
8FCDA6 7524
8FCDA7 7527
8FCDA8 7529
8FCDA9 752A
8FCDAA 752F
8FCDAB 7536
8FCDAC 7539
8FCDAD 753D
8FCDAE 753E
8FCDAF 753F
8FCDB0 7540
8FCDB1 7543
8FCDB2 7547
8FCDB3 7548
8FCDB4 754E
8FCDB5 7550
8FCDB6 7552
8FCDB7 7557
8FCDB8 755E
8FCDB9 755F
8FCDBA 7561
8FCDBB 756F
8FCDBC 7571
8FCDBD 7579
8FCDBE 757A
8FCDBF 757B
8FCDC0 757C
8FCDC1 757D
8FCDC2 757E
8FCDC3 7581
8FCDC4 7585
8FCDC5 7590
8FCDC6 7592
8FCDC7 7593
8FCDC8 7595
8FCDC9 7599
8FCDCA 759C
8FCDCB 75A2
8FCDCC 75A4
8FCDCD 75B4
8FCDCE 75BA
8FCDCF 75BF
8FCDD0 75C0
8FCDD1 75C1
8FCDD2 75C4
8FCDD3 75C6
8FCDD4 75CC
8FCDD5 75CE
8FCDD6 75CF
8FCDD7 75D7
8FCDD8 75DC
8FCDD9 75DF
8FCDDA 75E0
8FCDDB 75E1
8FCDDC 75E4
8FCDDD 75E7
8FCDDE 75EC
8FCDDF 75EE
8FCDE0 75EF
8FCDE1 75F1
8FCDE2 75F9
8FCDE3 7600
8FCDE4 7602
8FCDE5 7603
8FCDE6 7604
8FCDE7 7607
8FCDE8 7608
8FCDE9 760A
8FCDEA 760C
8FCDEB 760F
8FCDEC 7612
8FCDED 7613
8FCDEE 7615
8FCDEF 7616
8FCDF0 7619
8FCDF1 761B
8FCDF2 761C
8FCDF3 761D
8FCDF4 761E
8FCDF5 7623
8FCDF6 7625
8FCDF7 7626
8FCDF8 7629
8FCDF9 762D
8FCDFA 7632
8FCDFB 7633
8FCDFC 7635
8FCDFD 7638
8FCDFE 7639
8FCEA1 763A
8FCEA2 763C
8FCEA3 764A
8FCEA4 7640
8FCEA5 7641
8FCEA6 7643
8FCEA7 7644
8FCEA8 7645
8FCEA9 7649
8FCEAA 764B
8FCEAB 7655
8FCEAC 7659
8FCEAD 765F
8FCEAE 7664
8FCEAF 7665
8FCEB0 766D
8FCEB1 766E
8FCEB2 766F
8FCEB3 7671
8FCEB4 7674
8FCEB5 7681
8FCEB6 7685
8FCEB7 768C
8FCEB8 768D
8FCEB9 7695
8FCEBA 769B
8FCEBB 769C
8FCEBC 769D
8FCEBD 769F
8FCEBE 76A0
8FCEBF 76A2
8FCEC0 76A3
8FCEC1 76A4
8FCEC2 76A5
8FCEC3 76A6
8FCEC4 76A7
8FCEC5 76A8
8FCEC6 76AA
8FCEC7 76AD
8FCEC8 76BD
8FCEC9 76C1
8FCECA 76C5
8FCECB 76C9
8FCECC 76CB
8FCECD 76CC
8FCECE 76CE
8FCECF 76D4
8FCED0 76D9
8FCED1 76E0
8FCED2 76E6
8FCED3 76E8
8FCED4 76EC
8FCED5 76F0
8FCED6 76F1
8FCED7 76F6
8FCED8 76F9
8FCED9 76FC
8FCEDA 7700
8FCEDB 7706
8FCEDC 770A
8FCEDD 770E
8FCEDE 7712
8FCEDF 7714
8FCEE0 7715
8FCEE1 7717
8FCEE2 7719
8FCEE3 771A
8FCEE4 771C
8FCEE5 7722
8FCEE6 7728
8FCEE7 772D
8FCEE8 772E
8FCEE9 772F
8FCEEA 7734
8FCEEB 7735
8FCEEC 7736
8FCEED 7739
8FCEEE 773D
8FCEEF 773E
8FCEF0 7742
8FCEF1 7745
8FCEF2 7746
8FCEF3 774A
8FCEF4 774D
8FCEF5 774E
8FCEF6 774F
8FCEF7 7752
8FCEF8 7756
8FCEF9 7757
8FCEFA 775C
8FCEFB 775E
8FCEFC 775F
8FCEFD 7760
8FCEFE 7762
8FCFA1 7764
8FCFA2 7767
8FCFA3 776A
8FCFA4 776C
8FCFA5 7770
8FCFA6 7772
8FCFA7 7773
8FCFA8 7774
8FCFA9 777A
8FCFAA 777D
8FCFAB 7780
8FCFAC 7784
8FCFAD 778C
8FCFAE 778D
8FCFAF 7794
8FCFB0 7795
8FCFB1 7796
8FCFB2 779A
8FCFB3 779F
8FCFB4 77A2
8FCFB5 77A7
8FCFB6 77AA
8FCFB7 77AE
8FCFB8 77AF
8FCFB9 77B1
8FCFBA 77B5
8FCFBB 77BE
8FCFBC 77C3
8FCFBD 77C9
8FCFBE 77D1
8FCFBF 77D2
8FCFC0 77D5
8FCFC1 77D9
8FCFC2 77DE
8FCFC3 77DF
8FCFC4 77E0
8FCFC5 77E4
8FCFC6 77E6
8FCFC7 77EA
8FCFC8 77EC
8FCFC9 77F0
8FCFCA 77F1
8FCFCB 77F4
8FCFCC 77F8
8FCFCD 77FB
8FCFCE 7805
8FCFCF 7806
8FCFD0 7809
8FCFD1 780D
8FCFD2 780E
8FCFD3 7811
8FCFD4 781D
8FCFD5 7821
8FCFD6 7822
8FCFD7 7823
8FCFD8 782D
8FCFD9 782E
8FCFDA 7830
8FCFDB 7835
8FCFDC 7837
8FCFDD 7843
8FCFDE 7844
8FCFDF 7847
8FCFE0 7848
8FCFE1 784C
8FCFE2 784E
8FCFE3 7852
8FCFE4 785C
8FCFE5 785E
8FCFE6 7860
8FCFE7 7861
8FCFE8 7863
8FCFE9 7864
8FCFEA 7868
8FCFEB 786A
8FCFEC 786E
8FCFED 787A
8FCFEE 787E
8FCFEF 788A
8FCFF0 788F
8FCFF1 7894
8FCFF2 7898
8FCFF3 78A1
8FCFF4 789D
8FCFF5 789E
8FCFF6 789F
8FCFF7 78A4
8FCFF8 78A8
8FCFF9 78AC
8FCFFA 78AD
8FCFFB 78B0
8FCFFC 78B1
8FCFFD 78B2
8FCFFE 78B3
8FD0A1 78BB
8FD0A2 78BD
8FD0A3 78BF
8FD0A4 78C7
8FD0A5 78C8
8FD0A6 78C9
8FD0A7 78CC
8FD0A8 78CE
8FD0A9 78D2
8FD0AA 78D3
8FD0AB 78D5
8FD0AC 78D6
8FD0AD 78E4
8FD0AE 78DB
8FD0AF 78DF
8FD0B0 78E0
8FD0B1 78E1
8FD0B2 78E6
8FD0B3 78EA
8FD0B4 78F2
8FD0B5 78F3
8FD0B6 7900
8FD0B7 78F6
8FD0B8 78F7
8FD0B9 78FA
8FD0BA 78FB
8FD0BB 78FF
8FD0BC 7906
8FD0BD 790C
8FD0BE 7910
8FD0BF 791A
8FD0C0 791C
8FD0C1 791E
8FD0C2 791F
8FD0C3 7920
8FD0C4 7925
8FD0C5 7927
8FD0C6 7929
8FD0C7 792D
8FD0C8 7931
8FD0C9 7934
8FD0CA 7935
8FD0CB 793B
8FD0CC 793D
8FD0CD 793F
8FD0CE 7944
8FD0CF 7945
8FD0D0 7946
8FD0D1 794A
8FD0D2 794B
8FD0D3 794F
8FD0D4 7951
8FD0D5 7954
8FD0D6 7958
8FD0D7 795B
8FD0D8 795C
8FD0D9 7967
8FD0DA 7969
8FD0DB 796B
8FD0DC 7972
8FD0DD 7979
8FD0DE 797B
8FD0DF 797C
8FD0E0 797E
8FD0E1 798B
8FD0E2 798C
8FD0E3 7991
8FD0E4 7993
8FD0E5 7994
8FD0E6 7995
8FD0E7 7996
8FD0E8 7998
8FD0E9 799B
8FD0EA 799C
8FD0EB 79A1
8FD0EC 79A8
8FD0ED 79A9
8FD0EE 79AB
8FD0EF 79AF
8FD0F0 79B1
8FD0F1 79B4
8FD0F2 79B8
8FD0F3 79BB
8FD0F4 79C2
8FD0F5 79C4
8FD0F6 79C7
8FD0F7 79C8
8FD0F8 79CA
8FD0F9 79CF
8FD0FA 79D4
8FD0FB 79D6
8FD0FC 79DA
8FD0FD 79DD
8FD0FE 79DE
8FD1A1 79E0
8FD1A2 79E2
8FD1A3 79E5
8FD1A4 79EA
8FD1A5 79EB
8FD1A6 79ED
8FD1A7 79F1
8FD1A8 79F8
8FD1A9 79FC
8FD1AA 7A02
8FD1AB 7A03
8FD1AC 7A07
8FD1AD 7A09
8FD1AE 7A0A
8FD1AF 7A0C
8FD1B0 7A11
8FD1B1 7A15
8FD1B2 7A1B
8FD1B3 7A1E
8FD1B4 7A21
8FD1B5 7A27
8FD1B6 7A2B
8FD1B7 7A2D
8FD1B8 7A2F
8FD1B9 7A30
8FD1BA 7A34
8FD1BB 7A35
8FD1BC 7A38
8FD1BD 7A39
8FD1BE 7A3A
8FD1BF 7A44
8FD1C0 7A45
8FD1C1 7A47
8FD1C2 7A48
8FD1C3 7A4C
8FD1C4 7A55
8FD1C5 7A56
8FD1C6 7A59
8FD1C7 7A5C
8FD1C8 7A5D
8FD1C9 7A5F
8FD1CA 7A60
8FD1CB 7A65
8FD1CC 7A67
8FD1CD 7A6A
8FD1CE 7A6D
8FD1CF 7A75
8FD1D0 7A78
8FD1D1 7A7E
8FD1D2 7A80
8FD1D3 7A82
8FD1D4 7A85
8FD1D5 7A86
8FD1D6 7A8A
8FD1D7 7A8B
8FD1D8 7A90
8FD1D9 7A91
8FD1DA 7A94
8FD1DB 7A9E
8FD1DC 7AA0
8FD1DD 7AA3
8FD1DE 7AAC
8FD1DF 7AB3
8FD1E0 7AB5
8FD1E1 7AB9
8FD1E2 7ABB
8FD1E3 7ABC
8FD1E4 7AC6
8FD1E5 7AC9
8FD1E6 7ACC
8FD1E7 7ACE
8FD1E8 7AD1
8FD1E9 7ADB
8FD1EA 7AE8
8FD1EB 7AE9
8FD1EC 7AEB
8FD1ED 7AEC
8FD1EE 7AF1
8FD1EF 7AF4
8FD1F0 7AFB
8FD1F1 7AFD
8FD1F2 7AFE
8FD1F3 7B07
8FD1F4 7B14
8FD1F5 7B1F
8FD1F6 7B23
8FD1F7 7B27
8FD1F8 7B29
8FD1F9 7B2A
8FD1FA 7B2B
8FD1FB 7B2D
8FD1FC 7B2E
8FD1FD 7B2F
8FD1FE 7B30
8FD2A1 7B31
8FD2A2 7B34
8FD2A3 7B3D
8FD2A4 7B3F
8FD2A5 7B40
8FD2A6 7B41
8FD2A7 7B47
8FD2A8 7B4E
8FD2A9 7B55
8FD2AA 7B60
8FD2AB 7B64
8FD2AC 7B66
8FD2AD 7B69
8FD2AE 7B6A
8FD2AF 7B6D
8FD2B0 7B6F
8FD2B1 7B72
8FD2B2 7B73
8FD2B3 7B77
8FD2B4 7B84
8FD2B5 7B89
8FD2B6 7B8E
8FD2B7 7B90
8FD2B8 7B91
8FD2B9 7B96
8FD2BA 7B9B
8FD2BB 7B9E
8FD2BC 7BA0
8FD2BD 7BA5
8FD2BE 7BAC
8FD2BF 7BAF
8FD2C0 7BB0
8FD2C1 7BB2
8FD2C2 7BB5
8FD2C3 7BB6
8FD2C4 7BBA
8FD2C5 7BBB
8FD2C6 7BBC
8FD2C7 7BBD
8FD2C8 7BC2
8FD2C9 7BC5
8FD2CA 7BC8
8FD2CB 7BCA
8FD2CC 7BD4
8FD2CD 7BD6
8FD2CE 7BD7
8FD2CF 7BD9
8FD2D0 7BDA
8FD2D1 7BDB
8FD2D2 7BE8
8FD2D3 7BEA
8FD2D4 7BF2
8FD2D5 7BF4
8FD2D6 7BF5
8FD2D7 7BF8
8FD2D8 7BF9
8FD2D9 7BFA
8FD2DA 7BFC
8FD2DB 7BFE
8FD2DC 7C01
8FD2DD 7C02
8FD2DE 7C03
8FD2DF 7C04
8FD2E0 7C06
8FD2E1 7C09
8FD2E2 7C0B
8FD2E3 7C0C
8FD2E4 7C0E
8FD2E5 7C0F
8FD2E6 7C19
8FD2E7 7C1B
8FD2E8 7C20
8FD2E9 7C25
8FD2EA 7C26
8FD2EB 7C28
8FD2EC 7C2C
8FD2ED 7C31
8FD2EE 7C33
8FD2EF 7C34
8FD2F0 7C36
8FD2F1 7C39
8FD2F2 7C3A
8FD2F3 7C46
8FD2F4 7C4A
8FD2F5 7C55
8FD2F6 7C51
8FD2F7 7C52
8FD2F8 7C53
8FD2F9 7C59
8FD2FA 7C5A
8FD2FB 7C5B
8FD2FC 7C5C
8FD2FD 7C5D
8FD2FE 7C5E
8FD3A1 7C61
8FD3A2 7C63
8FD3A3 7C67
8FD3A4 7C69
8FD3A5 7C6D
8FD3A6 7C6E
8FD3A7 7C70
8FD3A8 7C72
8FD3A9 7C79
8FD3AA 7C7C
8FD3AB 7C7D
8FD3AC 7C86
8FD3AD 7C87
8FD3AE 7C8F
8FD3AF 7C94
8FD3B0 7C9E
8FD3B1 7CA0
8FD3B2 7CA6
8FD3B3 7CB0
8FD3B4 7CB6
8FD3B5 7CB7
8FD3B6 7CBA
8FD3B7 7CBB
8FD3B8 7CBC
8FD3B9 7CBF
8FD3BA 7CC4
8FD3BB 7CC7
8FD3BC 7CC8
8FD3BD 7CC9
8FD3BE 7CCD
8FD3BF 7CCF
8FD3C0 7CD3
8FD3C1 7CD4
8FD3C2 7CD5
8FD3C3 7CD7
8FD3C4 7CD9
8FD3C5 7CDA
8FD3C6 7CDD
8FD3C7 7CE6
8FD3C8 7CE9
8FD3C9 7CEB
8FD3CA 7CF5
8FD3CB 7D03
8FD3CC 7D07
8FD3CD 7D08
8FD3CE 7D09
8FD3CF 7D0F
8FD3D0 7D11
8FD3D1 7D12
8FD3D2 7D13
8FD3D3 7D16
8FD3D4 7D1D
8FD3D5 7D1E
8FD3D6 7D23
8FD3D7 7D26
8FD3D8 7D2A
8FD3D9 7D2D
8FD3DA 7D31
8FD3DB 7D3C
8FD3DC 7D3D
8FD3DD 7D3E
8FD3DE 7D40
8FD3DF 7D41
8FD3E0 7D47
8FD3E1 7D48
8FD3E2 7D4D
8FD3E3 7D51
8FD3E4 7D53
8FD3E5 7D57
8FD3E6 7D59
8FD3E7 7D5A
8FD3E8 7D5C
8FD3E9 7D5D
8FD3EA 7D65
8FD3EB 7D67
8FD3EC 7D6A
8FD3ED 7D70
8FD3EE 7D78
8FD3EF 7D7A
8FD3F0 7D7B
8FD3F1 7D7F
8FD3F2 7D81
8FD3F3 7D82
8FD3F4 7D83
8FD3F5 7D85
8FD3F6 7D86
8FD3F7 7D88
8FD3F8 7D8B
8FD3F9 7D8C
8FD3FA 7D8D
8FD3FB 7D91
8FD3FC 7D96
8FD3FD 7D97
8FD3FE 7D9D
8FD4A1 7D9E
8FD4A2 7DA6
8FD4A3 7DA7
8FD4A4 7DAA
8FD4A5 7DB3
8FD4A6 7DB6
8FD4A7 7DB7
8FD4A8 7DB9
8FD4A9 7DC2
8FD4AA 7DC3
8FD4AB 7DC4
8FD4AC 7DC5
8FD4AD 7DC6
8FD4AE 7DCC
8FD4AF 7DCD
8FD4B0 7DCE
8FD4B1 7DD7
8FD4B2 7DD9
8FD4B3 7E00
8FD4B4 7DE2
8FD4B5 7DE5
8FD4B6 7DE6
8FD4B7 7DEA
8FD4B8 7DEB
8FD4B9 7DED
8FD4BA 7DF1
8FD4BB 7DF5
8FD4BC 7DF6
8FD4BD 7DF9
8FD4BE 7DFA
8FD4BF 7E08
8FD4C0 7E10
8FD4C1 7E11
8FD4C2 7E15
8FD4C3 7E17
8FD4C4 7E1C
8FD4C5 7E1D
8FD4C6 7E20
8FD4C7 7E27
8FD4C8 7E28
8FD4C9 7E2C
8FD4CA 7E2D
8FD4CB 7E2F
8FD4CC 7E33
8FD4CD 7E36
8FD4CE 7E3F
8FD4CF 7E44
8FD4D0 7E45
8FD4D1 7E47
8FD4D2 7E4E
8FD4D3 7E50
8FD4D4 7E52
8FD4D5 7E58
8FD4D6 7E5F
8FD4D7 7E61
8FD4D8 7E62
8FD4D9 7E65
8FD4DA 7E6B
8FD4DB 7E6E
8FD4DC 7E6F
8FD4DD 7E73
8FD4DE 7E78
8FD4DF 7E7E
8FD4E0 7E81
8FD4E1 7E86
8FD4E2 7E87
8FD4E3 7E8A
8FD4E4 7E8D
8FD4E5 7E91
8FD4E6 7E95
8FD4E7 7E98
8FD4E8 7E9A
8FD4E9 7E9D
8FD4EA 7E9E
8FD4EB 7F3C
8FD4EC 7F3B
8FD4ED 7F3D
8FD4EE 7F3E
8FD4EF 7F3F
8FD4F0 7F43
8FD4F1 7F44
8FD4F2 7F47
8FD4F3 7F4F
8FD4F4 7F52
8FD4F5 7F53
8FD4F6 7F5B
8FD4F7 7F5C
8FD4F8 7F5D
8FD4F9 7F61
8FD4FA 7F63
8FD4FB 7F64
8FD4FC 7F65
8FD4FD 7F66
8FD4FE 7F6D
8FD5A1 7F71
8FD5A2 7F7D
8FD5A3 7F7E
8FD5A4 7F7F
8FD5A5 7F80
8FD5A6 7F8B
8FD5A7 7F8D
8FD5A8 7F8F
8FD5A9 7F90
8FD5AA 7F91
8FD5AB 7F96
8FD5AC 7F97
8FD5AD 7F9C
8FD5AE 7FA1
8FD5AF 7FA2
8FD5B0 7FA6
8FD5B1 7FAA
8FD5B2 7FAD
8FD5B3 7FB4
8FD5B4 7FBC
8FD5B5 7FBF
8FD5B6 7FC0
8FD5B7 7FC3
8FD5B8 7FC8
8FD5B9 7FCE
8FD5BA 7FCF
8FD5BB 7FDB
8FD5BC 7FDF
8FD5BD 7FE3
8FD5BE 7FE5
8FD5BF 7FE8
8FD5C0 7FEC
8FD5C1 7FEE
8FD5C2 7FEF
8FD5C3 7FF2
8FD5C4 7FFA
8FD5C5 7FFD
8FD5C6 7FFE
8FD5C7 7FFF
8FD5C8 8007
8FD5C9 8008
8FD5CA 800A
8FD5CB 800D
8FD5CC 800E
8FD5CD 800F
8FD5CE 8011
8FD5CF 8013
8FD5D0 8014
8FD5D1 8016
8FD5D2 801D
8FD5D3 801E
8FD5D4 801F
8FD5D5 8020
8FD5D6 8024
8FD5D7 8026
8FD5D8 802C
8FD5D9 802E
8FD5DA 8030
8FD5DB 8034
8FD5DC 8035
8FD5DD 8037
8FD5DE 8039
8FD5DF 803A
8FD5E0 803C
8FD5E1 803E
8FD5E2 8040
8FD5E3 8044
8FD5E4 8060
8FD5E5 8064
8FD5E6 8066
8FD5E7 806D
8FD5E8 8071
8FD5E9 8075
8FD5EA 8081
8FD5EB 8088
8FD5EC 808E
8FD5ED 809C
8FD5EE 809E
8FD5EF 80A6
8FD5F0 80A7
8FD5F1 80AB
8FD5F2 80B8
8FD5F3 80B9
8FD5F4 80C8
8FD5F5 80CD
8FD5F6 80CF
8FD5F7 80D2
8FD5F8 80D4
8FD5F9 80D5
8FD5FA 80D7
8FD5FB 80D8
8FD5FC 80E0
8FD5FD 80ED
8FD5FE 80EE
8FD6A1 80F0
8FD6A2 80F2
8FD6A3 80F3
8FD6A4 80F6
8FD6A5 80F9
8FD6A6 80FA
8FD6A7 80FE
8FD6A8 8103
8FD6A9 810B
8FD6AA 8116
8FD6AB 8117
8FD6AC 8118
8FD6AD 811C
8FD6AE 811E
8FD6AF 8120
8FD6B0 8124
8FD6B1 8127
8FD6B2 812C
8FD6B3 8130
8FD6B4 8135
8FD6B5 813A
8FD6B6 813C
8FD6B7 8145
8FD6B8 8147
8FD6B9 814A
8FD6BA 814C
8FD6BB 8152
8FD6BC 8157
8FD6BD 8160
8FD6BE 8161
8FD6BF 8167
8FD6C0 8168
8FD6C1 8169
8FD6C2 816D
8FD6C3 816F
8FD6C4 8177
8FD6C5 8181
8FD6C6 8190
8FD6C7 8184
8FD6C8 8185
8FD6C9 8186
8FD6CA 818B
8FD6CB 818E
8FD6CC 8196
8FD6CD 8198
8FD6CE 819B
8FD6CF 819E
8FD6D0 81A2
8FD6D1 81AE
8FD6D2 81B2
8FD6D3 81B4
8FD6D4 81BB
8FD6D5 81CB
8FD6D6 81C3
8FD6D7 81C5
8FD6D8 81CA
8FD6D9 81CE
8FD6DA 81CF
8FD6DB 81D5
8FD6DC 81D7
8FD6DD 81DB
8FD6DE 81DD
8FD6DF 81DE
8FD6E0 81E1
8FD6E1 81E4
8FD6E2 81EB
8FD6E3 81EC
8FD6E4 81F0
8FD6E5 81F1
8FD6E6 81F2
8FD6E7 81F5
8FD6E8 81F6
8FD6E9 81F8
8FD6EA 81F9
8FD6EB 81FD
8FD6EC 81FF
8FD6ED 8200
8FD6EE 8203
8FD6EF 820F
8FD6F0 8213
8FD6F1 8214
8FD6F2 8219
8FD6F3 821A
8FD6F4 821D
8FD6F5 8221
8FD6F6 8222
8FD6F7 8228
8FD6F8 8232
8FD6F9 8234
8FD6FA 823A
8FD6FB 8243
8FD6FC 8244
8FD6FD 8245
8FD6FE 8246
8FD7A1 824B
8FD7A2 824E
8FD7A3 824F
8FD7A4 8251
8FD7A5 8256
8FD7A6 825C
8FD7A7 8260
8FD7A8 8263
8FD7A9 8267
8FD7AA 826D
8FD7AB 8274
8FD7AC 827B
8FD7AD 827D
8FD7AE 827F
8FD7AF 8280
8FD7B0 8281
8FD7B1 8283
8FD7B2 8284
8FD7B3 8287
8FD7B4 8289
8FD7B5 828A
8FD7B6 828E
8FD7B7 8291
8FD7B8 8294
8FD7B9 8296
8FD7BA 8298
8FD7BB 829A
8FD7BC 829B
8FD7BD 82A0
8FD7BE 82A1
8FD7BF 82A3
8FD7C0 82A4
8FD7C1 82A7
8FD7C2 82A8
8FD7C3 82A9
8FD7C4 82AA
8FD7C5 82AE
8FD7C6 82B0
8FD7C7 82B2
8FD7C8 82B4
8FD7C9 82B7
8FD7CA 82BA
8FD7CB 82BC
8FD7CC 82BE
8FD7CD 82BF
8FD7CE 82C6
8FD7CF 82D0
8FD7D0 82D5
8FD7D1 82DA
8FD7D2 82E0
8FD7D3 82E2
8FD7D4 82E4
8FD7D5 82E8
8FD7D6 82EA
8FD7D7 82ED
8FD7D8 82EF
8FD7D9 82F6
8FD7DA 82F7
8FD7DB 82FD
8FD7DC 82FE
8FD7DD 8300
8FD7DE 8301
8FD7DF 8307
8FD7E0 8308
8FD7E1 830A
8FD7E2 830B
8FD7E3 8354
8FD7E4 831B
8FD7E5 831D
8FD7E6 831E
8FD7E7 831F
8FD7E8 8321
8FD7E9 8322
8FD7EA 832C
8FD7EB 832D
8FD7EC 832E
8FD7ED 8330
8FD7EE 8333
8FD7EF 8337
8FD7F0 833A
8FD7F1 833C
8FD7F2 833D
8FD7F3 8342
8FD7F4 8343
8FD7F5 8344
8FD7F6 8347
8FD7F7 834D
8FD7F8 834E
8FD7F9 8351
8FD7FA 8355
8FD7FB 8356
8FD7FC 8357
8FD7FD 8370
8FD7FE 8378
8FD8A1 837D
8FD8A2 837F
8FD8A3 8380
8FD8A4 8382
8FD8A5 8384
8FD8A6 8386
8FD8A7 838D
8FD8A8 8392
8FD8A9 8394
8FD8AA 8395
8FD8AB 8398
8FD8AC 8399
8FD8AD 839B
8FD8AE 839C
8FD8AF 839D
8FD8B0 83A6
8FD8B1 83A7
8FD8B2 83A9
8FD8B3 83AC
8FD8B4 83BE
8FD8B5 83BF
8FD8B6 83C0
8FD8B7 83C7
8FD8B8 83C9
8FD8B9 83CF
8FD8BA 83D0
8FD8BB 83D1
8FD8BC 83D4
8FD8BD 83DD
8FD8BE 8353
8FD8BF 83E8
8FD8C0 83EA
8FD8C1 83F6
8FD8C2 83F8
8FD8C3 83F9
8FD8C4 83FC
8FD8C5 8401
8FD8C6 8406
8FD8C7 840A
8FD8C8 840F
8FD8C9 8411
8FD8CA 8415
8FD8CB 8419
8FD8CC 83AD
8FD8CD 842F
8FD8CE 8439
8FD8CF 8445
8FD8D0 8447
8FD8D1 8448
8FD8D2 844A
8FD8D3 844D
8FD8D4 844F
8FD8D5 8451
8FD8D6 8452
8FD8D7 8456
8FD8D8 8458
8FD8D9 8459
8FD8DA 845A
8FD8DB 845C
8FD8DC 8460
8FD8DD 8464
8FD8DE 8465
8FD8DF 8467
8FD8E0 846A
8FD8E1 8470
8FD8E2 8473
8FD8E3 8474
8FD8E4 8476
8FD8E5 8478
8FD8E6 847C
8FD8E7 847D
8FD8E8 8481
8FD8E9 8485
8FD8EA 8492
8FD8EB 8493
8FD8EC 8495
8FD8ED 849E
8FD8EE 84A6
8FD8EF 84A8
8FD8F0 84A9
8FD8F1 84AA
8FD8F2 84AF
8FD8F3 84B1
8FD8F4 84B4
8FD8F5 84BA
8FD8F6 84BD
8FD8F7 84BE
8FD8F8 84C0
8FD8F9 84C2
8FD8FA 84C7
8FD8FB 84C8
8FD8FC 84CC
8FD8FD 84CF
8FD8FE 84D3
8FD9A1 84DC
8FD9A2 84E7
8FD9A3 84EA
8FD9A4 84EF
8FD9A5 84F0
8FD9A6 84F1
8FD9A7 84F2
8FD9A8 84F7
8FD9A9 8532
8FD9AA 84FA
8FD9AB 84FB
8FD9AC 84FD
8FD9AD 8502
8FD9AE 8503
8FD9AF 8507
8FD9B0 850C
8FD9B1 850E
8FD9B2 8510
8FD9B3 851C
8FD9B4 851E
8FD9B5 8522
8FD9B6 8523
8FD9B7 8524
8FD9B8 8525
8FD9B9 8527
8FD9BA 852A
8FD9BB 852B
8FD9BC 852F
8FD9BD 8533
8FD9BE 8534
8FD9BF 8536
8FD9C0 853F
8FD9C1 8546
8FD9C2 854F
8FD9C3 8550
8FD9C4 8551
8FD9C5 8552
8FD9C6 8553
8FD9C7 8556
8FD9C8 8559
8FD9C9 855C
8FD9CA 855D
8FD9CB 855E
8FD9CC 855F
8FD9CD 8560
8FD9CE 8561
8FD9CF 8562
8FD9D0 8564
8FD9D1 856B
8FD9D2 856F
8FD9D3 8579
8FD9D4 857A
8FD9D5 857B
8FD9D6 857D
8FD9D7 857F
8FD9D8 8581
8FD9D9 8585
8FD9DA 8586
8FD9DB 8589
8FD9DC 858B
8FD9DD 858C
8FD9DE 858F
8FD9DF 8593
8FD9E0 8598
8FD9E1 859D
8FD9E2 859F
8FD9E3 85A0
8FD9E4 85A2
8FD9E5 85A5
8FD9E6 85A7
8FD9E7 85B4
8FD9E8 85B6
8FD9E9 85B7
8FD9EA 85B8
8FD9EB 85BC
8FD9EC 85BD
8FD9ED 85BE
8FD9EE 85BF
8FD9EF 85C2
8FD9F0 85C7
8FD9F1 85CA
8FD9F2 85CB
8FD9F3 85CE
8FD9F4 85AD
8FD9F5 85D8
8FD9F6 85DA
8FD9F7 85DF
8FD9F8 85E0
8FD9F9 85E6
8FD9FA 85E8
8FD9FB 85ED
8FD9FC 85F3
8FD9FD 85F6
8FD9FE 85FC
8FDAA1 85FF
8FDAA2 8600
8FDAA3 8604
8FDAA4 8605
8FDAA5 860D
8FDAA6 860E
8FDAA7 8610
8FDAA8 8611
8FDAA9 8612
8FDAAA 8618
8FDAAB 8619
8FDAAC 861B
8FDAAD 861E
8FDAAE 8621
8FDAAF 8627
8FDAB0 8629
8FDAB1 8636
8FDAB2 8638
8FDAB3 863A
8FDAB4 863C
8FDAB5 863D
8FDAB6 8640
8FDAB7 8642
8FDAB8 8646
8FDAB9 8652
8FDABA 8653
8FDABB 8656
8FDABC 8657
8FDABD 8658
8FDABE 8659
8FDABF 865D
8FDAC0 8660
8FDAC1 8661
8FDAC2 8662
8FDAC3 8663
8FDAC4 8664
8FDAC5 8669
8FDAC6 866C
8FDAC7 866F
8FDAC8 8675
8FDAC9 8676
8FDACA 8677
8FDACB 867A
8FDACC 868D
8FDACD 8691
8FDACE 8696
8FDACF 8698
8FDAD0 869A
8FDAD1 869C
8FDAD2 86A1
8FDAD3 86A6
8FDAD4 86A7
8FDAD5 86A8
8FDAD6 86AD
8FDAD7 86B1
8FDAD8 86B3
8FDAD9 86B4
8FDADA 86B5
8FDADB 86B7
8FDADC 86B8
8FDADD 86B9
8FDADE 86BF
8FDADF 86C0
8FDAE0 86C1
8FDAE1 86C3
8FDAE2 86C5
8FDAE3 86D1
8FDAE4 86D2
8FDAE5 86D5
8FDAE6 86D7
8FDAE7 86DA
8FDAE8 86DC
8FDAE9 86E0
8FDAEA 86E3
8FDAEB 86E5
8FDAEC 86E7
8FDAED 8688
8FDAEE 86FA
8FDAEF 86FC
8FDAF0 86FD
8FDAF1 8704
8FDAF2 8705
8FDAF3 8707
8FDAF4 870B
8FDAF5 870E
8FDAF6 870F
8FDAF7 8710
8FDAF8 8713
8FDAF9 8714
8FDAFA 8719
8FDAFB 871E
8FDAFC 871F
8FDAFD 8721
8FDAFE 8723
8FDBA1 8728
8FDBA2 872E
8FDBA3 872F
8FDBA4 8731
8FDBA5 8732
8FDBA6 8739
8FDBA7 873A
8FDBA8 873C
8FDBA9 873D
8FDBAA 873E
8FDBAB 8740
8FDBAC 8743
8FDBAD 8745
8FDBAE 874D
8FDBAF 8758
8FDBB0 875D
8FDBB1 8761
8FDBB2 8764
8FDBB3 8765
8FDBB4 876F
8FDBB5 8771
8FDBB6 8772
8FDBB7 877B
8FDBB8 8783
8FDBB9 8784
8FDBBA 8785
8FDBBB 8786
8FDBBC 8787
8FDBBD 8788
8FDBBE 8789
8FDBBF 878B
8FDBC0 878C
8FDBC1 8790
8FDBC2 8793
8FDBC3 8795
8FDBC4 8797
8FDBC5 8798
8FDBC6 8799
8FDBC7 879E
8FDBC8 87A0
8FDBC9 87A3
8FDBCA 87A7
8FDBCB 87AC
8FDBCC 87AD
8FDBCD 87AE
8FDBCE 87B1
8FDBCF 87B5
8FDBD0 87BE
8FDBD1 87BF
8FDBD2 87C1
8FDBD3 87C8
8FDBD4 87C9
8FDBD5 87CA
8FDBD6 87CE
8FDBD7 87D5
8FDBD8 87D6
8FDBD9 87D9
8FDBDA 87DA
8FDBDB 87DC
8FDBDC 87DF
8FDBDD 87E2
8FDBDE 87E3
8FDBDF 87E4
8FDBE0 87EA
8FDBE1 87EB
8FDBE2 87ED
8FDBE3 87F1
8FDBE4 87F3
8FDBE5 87F8
8FDBE6 87FA
8FDBE7 87FF
8FDBE8 8801
8FDBE9 8803
8FDBEA 8806
8FDBEB 8809
8FDBEC 880A
8FDBED 880B
8FDBEE 8810
8FDBEF 8819
8FDBF0 8812
8FDBF1 8813
8FDBF2 8814
8FDBF3 8818
8FDBF4 881A
8FDBF5 881B
8FDBF6 881C
8FDBF7 881E
8FDBF8 881F
8FDBF9 8828
8FDBFA 882D
8FDBFB 882E
8FDBFC 8830
8FDBFD 8832
8FDBFE 8835
8FDCA1 883A
8FDCA2 883C
8FDCA3 8841
8FDCA4 8843
8FDCA5 8845
8FDCA6 8848
8FDCA7 8849
8FDCA8 884A
8FDCA9 884B
8FDCAA 884E
8FDCAB 8851
8FDCAC 8855
8FDCAD 8856
8FDCAE 8858
8FDCAF 885A
8FDCB0 885C
8FDCB1 885F
8FDCB2 8860
8FDCB3 8864
8FDCB4 8869
8FDCB5 8871
8FDCB6 8879
8FDCB7 887B
8FDCB8 8880
8FDCB9 8898
8FDCBA 889A
8FDCBB 889B
8FDCBC 889C
8FDCBD 889F
8FDCBE 88A0
8FDCBF 88A8
8FDCC0 88AA
8FDCC1 88BA
8FDCC2 88BD
8FDCC3 88BE
8FDCC4 88C0
8FDCC5 88CA
8FDCC6 88CB
8FDCC7 88CC
8FDCC8 88CD
8FDCC9 88CE
8FDCCA 88D1
8FDCCB 88D2
8FDCCC 88D3
8FDCCD 88DB
8FDCCE 88DE
8FDCCF 88E7
8FDCD0 88EF
8FDCD1 88F0
8FDCD2 88F1
8FDCD3 88F5
8FDCD4 88F7
8FDCD5 8901
8FDCD6 8906
8FDCD7 890D
8FDCD8 890E
8FDCD9 890F
8FDCDA 8915
8FDCDB 8916
8FDCDC 8918
8FDCDD 8919
8FDCDE 891A
8FDCDF 891C
8FDCE0 8920
8FDCE1 8926
8FDCE2 8927
8FDCE3 8928
8FDCE4 8930
8FDCE5 8931
8FDCE6 8932
8FDCE7 8935
8FDCE8 8939
8FDCE9 893A
8FDCEA 893E
8FDCEB 8940
8FDCEC 8942
8FDCED 8945
8FDCEE 8946
8FDCEF 8949
8FDCF0 894F
8FDCF1 8952
8FDCF2 8957
8FDCF3 895A
8FDCF4 895B
8FDCF5 895C
8FDCF6 8961
8FDCF7 8962
8FDCF8 8963
8FDCF9 896B
8FDCFA 896E
8FDCFB 8970
8FDCFC 8973
8FDCFD 8975
8FDCFE 897A
8FDDA1 897B
8FDDA2 897C
8FDDA3 897D
8FDDA4 8989
8FDDA5 898D
8FDDA6 8990
8FDDA7 8994
8FDDA8 8995
8FDDA9 899B
8FDDAA 899C
8FDDAB 899F
8FDDAC 89A0
8FDDAD 89A5
8FDDAE 89B0
8FDDAF 89B4
8FDDB0 89B5
8FDDB1 89B6
8FDDB2 89B7
8FDDB3 89BC
8FDDB4 89D4
8FDDB5 89D5
8FDDB6 89D6
8FDDB7 89D7
8FDDB8 89D8
8FDDB9 89E5
8FDDBA 89E9
8FDDBB 89EB
8FDDBC 89ED
8FDDBD 89F1
8FDDBE 89F3
8FDDBF 89F6
8FDDC0 89F9
8FDDC1 89FD
8FDDC2 89FF
8FDDC3 8A04
8FDDC4 8A05
8FDDC5 8A07
8FDDC6 8A0F
8FDDC7 8A11
8FDDC8 8A12
8FDDC9 8A14
8FDDCA 8A15
8FDDCB 8A1E
8FDDCC 8A20
8FDDCD 8A22
8FDDCE 8A24
8FDDCF 8A26
8FDDD0 8A2B
8FDDD1 8A2C
8FDDD2 8A2F
8FDDD3 8A35
8FDDD4 8A37
8FDDD5 8A3D
8FDDD6 8A3E
8FDDD7 8A40
8FDDD8 8A43
8FDDD9 8A45
8FDDDA 8A47
8FDDDB 8A49
8FDDDC 8A4D
8FDDDD 8A4E
8FDDDE 8A53
8FDDDF 8A56
8FDDE0 8A57
8FDDE1 8A58
8FDDE2 8A5C
8FDDE3 8A5D
8FDDE4 8A61
8FDDE5 8A65
8FDDE6 8A67
8FDDE7 8A75
8FDDE8 8A76
8FDDE9 8A77
8FDDEA 8A79
8FDDEB 8A7A
8FDDEC 8A7B
8FDDED 8A7E
8FDDEE 8A7F
8FDDEF 8A80
8FDDF0 8A83
8FDDF1 8A86
8FDDF2 8A8B
8FDDF3 8A8F
8FDDF4 8A90
8FDDF5 8A92
8FDDF6 8A96
8FDDF7 8A97
8FDDF8 8A99
8FDDF9 8A9F
8FDDFA 8AA7
8FDDFB 8AA9
8FDDFC 8AAE
8FDDFD 8AAF
8FDDFE 8AB3
8FDEA1 8AB6
8FDEA2 8AB7
8FDEA3 8ABB
8FDEA4 8ABE
8FDEA5 8AC3
8FDEA6 8AC6
8FDEA7 8AC8
8FDEA8 8AC9
8FDEA9 8ACA
8FDEAA 8AD1
8FDEAB 8AD3
8FDEAC 8AD4
8FDEAD 8AD5
8FDEAE 8AD7
8FDEAF 8ADD
8FDEB0 8ADF
8FDEB1 8AEC
8FDEB2 8AF0
8FDEB3 8AF4
8FDEB4 8AF5
8FDEB5 8AF6
8FDEB6 8AFC
8FDEB7 8AFF
8FDEB8 8B05
8FDEB9 8B06
8FDEBA 8B0B
8FDEBB 8B11
8FDEBC 8B1C
8FDEBD 8B1E
8FDEBE 8B1F
8FDEBF 8B0A
8FDEC0 8B2D
8FDEC1 8B30
8FDEC2 8B37
8FDEC3 8B3C
8FDEC4 8B42
8FDEC5 8B43
8FDEC6 8B44
8FDEC7 8B45
8FDEC8 8B46
8FDEC9 8B48
8FDECA 8B52
8FDECB 8B53
8FDECC 8B54
8FDECD 8B59
8FDECE 8B4D
8FDECF 8B5E
8FDED0 8B63
8FDED1 8B6D
8FDED2 8B76
8FDED3 8B78
8FDED4 8B79
8FDED5 8B7C
8FDED6 8B7E
8FDED7 8B81
8FDED8 8B84
8FDED9 8B85
8FDEDA 8B8B
8FDEDB 8B8D
8FDEDC 8B8F
8FDEDD 8B94
8FDEDE 8B95
8FDEDF 8B9C
8FDEE0 8B9E
8FDEE1 8B9F
8FDEE2 8C38
8FDEE3 8C39
8FDEE4 8C3D
8FDEE5 8C3E
8FDEE6 8C45
8FDEE7 8C47
8FDEE8 8C49
8FDEE9 8C4B
8FDEEA 8C4F
8FDEEB 8C51
8FDEEC 8C53
8FDEED 8C54
8FDEEE 8C57
8FDEEF 8C58
8FDEF0 8C5B
8FDEF1 8C5D
8FDEF2 8C59
8FDEF3 8C63
8FDEF4 8C64
8FDEF5 8C66
8FDEF6 8C68
8FDEF7 8C69
8FDEF8 8C6D
8FDEF9 8C73
8FDEFA 8C75
8FDEFB 8C76
8FDEFC 8C7B
8FDEFD 8C7E
8FDEFE 8C86
8FDFA1 8C87
8FDFA2 8C8B
8FDFA3 8C90
8FDFA4 8C92
8FDFA5 8C93
8FDFA6 8C99
8FDFA7 8C9B
8FDFA8 8C9C
8FDFA9 8CA4
8FDFAA 8CB9
8FDFAB 8CBA
8FDFAC 8CC5
8FDFAD 8CC6
8FDFAE 8CC9
8FDFAF 8CCB
8FDFB0 8CCF
8FDFB1 8CD6
8FDFB2 8CD5
8FDFB3 8CD9
8FDFB4 8CDD
8FDFB5 8CE1
8FDFB6 8CE8
8FDFB7 8CEC
8FDFB8 8CEF
8FDFB9 8CF0
8FDFBA 8CF2
8FDFBB 8CF5
8FDFBC 8CF7
8FDFBD 8CF8
8FDFBE 8CFE
8FDFBF 8CFF
8FDFC0 8D01
8FDFC1 8D03
8FDFC2 8D09
8FDFC3 8D12
8FDFC4 8D17
8FDFC5 8D1B
8FDFC6 8D65
8FDFC7 8D69
8FDFC8 8D6C
8FDFC9 8D6E
8FDFCA 8D7F
8FDFCB 8D82
8FDFCC 8D84
8FDFCD 8D88
8FDFCE 8D8D
8FDFCF 8D90
8FDFD0 8D91
8FDFD1 8D95
8FDFD2 8D9E
8FDFD3 8D9F
8FDFD4 8DA0
8FDFD5 8DA6
8FDFD6 8DAB
8FDFD7 8DAC
8FDFD8 8DAF
8FDFD9 8DB2
8FDFDA 8DB5
8FDFDB 8DB7
8FDFDC 8DB9
8FDFDD 8DBB
8FDFDE 8DC0
8FDFDF 8DC5
8FDFE0 8DC6
8FDFE1 8DC7
8FDFE2 8DC8
8FDFE3 8DCA
8FDFE4 8DCE
8FDFE5 8DD1
8FDFE6 8DD4
8FDFE7 8DD5
8FDFE8 8DD7
8FDFE9 8DD9
8FDFEA 8DE4
8FDFEB 8DE5
8FDFEC 8DE7
8FDFED 8DEC
8FDFEE 8DF0
8FDFEF 8DBC
8FDFF0 8DF1
8FDFF1 8DF2
8FDFF2 8DF4
8FDFF3 8DFD
8FDFF4 8E01
8FDFF5 8E04
8FDFF6 8E05
8FDFF7 8E06
8FDFF8 8E0B
8FDFF9 8E11
8FDFFA 8E14
8FDFFB 8E16
8FDFFC 8E20
8FDFFD 8E21
8FDFFE 8E22
8FE0A1 8E23
8FE0A2 8E26
8FE0A3 8E27
8FE0A4 8E31
8FE0A5 8E33
8FE0A6 8E36
8FE0A7 8E37
8FE0A8 8E38
8FE0A9 8E39
8FE0AA 8E3D
8FE0AB 8E40
8FE0AC 8E41
8FE0AD 8E4B
8FE0AE 8E4D
8FE0AF 8E4E
8FE0B0 8E4F
8FE0B1 8E54
8FE0B2 8E5B
8FE0B3 8E5C
8FE0B4 8E5D
8FE0B5 8E5E
8FE0B6 8E61
8FE0B7 8E62
8FE0B8 8E69
8FE0B9 8E6C
8FE0BA 8E6D
8FE0BB 8E6F
8FE0BC 8E70
8FE0BD 8E71
8FE0BE 8E79
8FE0BF 8E7A
8FE0C0 8E7B
8FE0C1 8E82
8FE0C2 8E83
8FE0C3 8E89
8FE0C4 8E90
8FE0C5 8E92
8FE0C6 8E95
8FE0C7 8E9A
8FE0C8 8E9B
8FE0C9 8E9D
8FE0CA 8E9E
8FE0CB 8EA2
8FE0CC 8EA7
8FE0CD 8EA9
8FE0CE 8EAD
8FE0CF 8EAE
8FE0D0 8EB3
8FE0D1 8EB5
8FE0D2 8EBA
8FE0D3 8EBB
8FE0D4 8EC0
8FE0D5 8EC1
8FE0D6 8EC3
8FE0D7 8EC4
8FE0D8 8EC7
8FE0D9 8ECF
8FE0DA 8ED1
8FE0DB 8ED4
8FE0DC 8EDC
8FE0DD 8EE8
8FE0DE 8EEE
8FE0DF 8EF0
8FE0E0 8EF1
8FE0E1 8EF7
8FE0E2 8EF9
8FE0E3 8EFA
8FE0E4 8EED
8FE0E5 8F00
8FE0E6 8F02
8FE0E7 8F07
8FE0E8 8F08
8FE0E9 8F0F
8FE0EA 8F10
8FE0EB 8F16
8FE0EC 8F17
8FE0ED 8F18
8FE0EE 8F1E
8FE0EF 8F20
8FE0F0 8F21
8FE0F1 8F23
8FE0F2 8F25
8FE0F3 8F27
8FE0F4 8F28
8FE0F5 8F2C
8FE0F6 8F2D
8FE0F7 8F2E
8FE0F8 8F34
8FE0F9 8F35
8FE0FA 8F36
8FE0FB 8F37
8FE0FC 8F3A
8FE0FD 8F40
8FE0FE 8F41
8FE1A1 8F43
8FE1A2 8F47
8FE1A3 8F4F
8FE1A4 8F51
8FE1A5 8F52
8FE1A6 8F53
8FE1A7 8F54
8FE1A8 8F55
8FE1A9 8F58
8FE1AA 8F5D
8FE1AB 8F5E
8FE1AC 8F65
8FE1AD 8F9D
8FE1AE 8FA0
8FE1AF 8FA1
8FE1B0 8FA4
8FE1B1 8FA5
8FE1B2 8FA6
8FE1B3 8FB5
8FE1B4 8FB6
8FE1B5 8FB8
8FE1B6 8FBE
8FE1B7 8FC0
8FE1B8 8FC1
8FE1B9 8FC6
8FE1BA 8FCA
8FE1BB 8FCB
8FE1BC 8FCD
8FE1BD 8FD0
8FE1BE 8FD2
8FE1BF 8FD3
8FE1C0 8FD5
8FE1C1 8FE0
8FE1C2 8FE3
8FE1C3 8FE4
8FE1C4 8FE8
8FE1C5 8FEE
8FE1C6 8FF1
8FE1C7 8FF5
8FE1C8 8FF6
8FE1C9 8FFB
8FE1CA 8FFE
8FE1CB 9002
8FE1CC 9004
8FE1CD 9008
8FE1CE 900C
8FE1CF 9018
8FE1D0 901B
8FE1D1 9028
8FE1D2 9029
8FE1D3 902F
8FE1D4 902A
8FE1D5 902C
8FE1D6 902D
8FE1D7 9033
8FE1D8 9034
8FE1D9 9037
8FE1DA 903F
8FE1DB 9043
8FE1DC 9044
8FE1DD 904C
8FE1DE 905B
8FE1DF 905D
8FE1E0 9062
8FE1E1 9066
8FE1E2 9067
8FE1E3 906C
8FE1E4 9070
8FE1E5 9074
8FE1E6 9079
8FE1E7 9085
8FE1E8 9088
8FE1E9 908B
8FE1EA 908C
8FE1EB 908E
8FE1EC 9090
8FE1ED 9095
8FE1EE 9097
8FE1EF 9098
8FE1F0 9099
8FE1F1 909B
8FE1F2 90A0
8FE1F3 90A1
8FE1F4 90A2
8FE1F5 90A5
8FE1F6 90B0
8FE1F7 90B2
8FE1F8 90B3
8FE1F9 90B4
8FE1FA 90B6
8FE1FB 90BD
8FE1FC 90CC
8FE1FD 90BE
8FE1FE 90C3
8FE2A1 90C4
8FE2A2 90C5
8FE2A3 90C7
8FE2A4 90C8
8FE2A5 90D5
8FE2A6 90D7
8FE2A7 90D8
8FE2A8 90D9
8FE2A9 90DC
8FE2AA 90DD
8FE2AB 90DF
8FE2AC 90E5
8FE2AD 90D2
8FE2AE 90F6
8FE2AF 90EB
8FE2B0 90EF
8FE2B1 90F0
8FE2B2 90F4
8FE2B3 90FE
8FE2B4 90FF
8FE2B5 9100
8FE2B6 9104
8FE2B7 9105
8FE2B8 9106
8FE2B9 9108
8FE2BA 910D
8FE2BB 9110
8FE2BC 9114
8FE2BD 9116
8FE2BE 9117
8FE2BF 9118
8FE2C0 911A
8FE2C1 911C
8FE2C2 911E
8FE2C3 9120
8FE2C4 9125
8FE2C5 9122
8FE2C6 9123
8FE2C7 9127
8FE2C8 9129
8FE2C9 912E
8FE2CA 912F
8FE2CB 9131
8FE2CC 9134
8FE2CD 9136
8FE2CE 9137
8FE2CF 9139
8FE2D0 913A
8FE2D1 913C
8FE2D2 913D
8FE2D3 9143
8FE2D4 9147
8FE2D5 9148
8FE2D6 914F
8FE2D7 9153
8FE2D8 9157
8FE2D9 9159
8FE2DA 915A
8FE2DB 915B
8FE2DC 9161
8FE2DD 9164
8FE2DE 9167
8FE2DF 916D
8FE2E0 9174
8FE2E1 9179
8FE2E2 917A
8FE2E3 917B
8FE2E4 9181
8FE2E5 9183
8FE2E6 9185
8FE2E7 9186
8FE2E8 918A
8FE2E9 918E
8FE2EA 9191
8FE2EB 9193
8FE2EC 9194
8FE2ED 9195
8FE2EE 9198
8FE2EF 919E
8FE2F0 91A1
8FE2F1 91A6
8FE2F2 91A8
8FE2F3 91AC
8FE2F4 91AD
8FE2F5 91AE
8FE2F6 91B0
8FE2F7 91B1
8FE2F8 91B2
8FE2F9 91B3
8FE2FA 91B6
8FE2FB 91BB
8FE2FC 91BC
8FE2FD 91BD
8FE2FE 91BF
8FE3A1 91C2
8FE3A2 91C3
8FE3A3 91C5
8FE3A4 91D3
8FE3A5 91D4
8FE3A6 91D7
8FE3A7 91D9
8FE3A8 91DA
8FE3A9 91DE
8FE3AA 91E4
8FE3AB 91E5
8FE3AC 91E9
8FE3AD 91EA
8FE3AE 91EC
8FE3AF 91ED
8FE3B0 91EE
8FE3B1 91EF
8FE3B2 91F0
8FE3B3 91F1
8FE3B4 91F7
8FE3B5 91F9
8FE3B6 91FB
8FE3B7 91FD
8FE3B8 9200
8FE3B9 9201
8FE3BA 9204
8FE3BB 9205
8FE3BC 9206
8FE3BD 9207
8FE3BE 9209
8FE3BF 920A
8FE3C0 920C
8FE3C1 9210
8FE3C2 9212
8FE3C3 9213
8FE3C4 9216
8FE3C5 9218
8FE3C6 921C
8FE3C7 921D
8FE3C8 9223
8FE3C9 9224
8FE3CA 9225
8FE3CB 9226
8FE3CC 9228
8FE3CD 922E
8FE3CE 922F
8FE3CF 9230
8FE3D0 9233
8FE3D1 9235
8FE3D2 9236
8FE3D3 9238
8FE3D4 9239
8FE3D5 923A
8FE3D6 923C
8FE3D7 923E
8FE3D8 9240
8FE3D9 9242
8FE3DA 9243
8FE3DB 9246
8FE3DC 9247
8FE3DD 924A
8FE3DE 924D
8FE3DF 924E
8FE3E0 924F
8FE3E1 9251
8FE3E2 9258
8FE3E3 9259
8FE3E4 925C
8FE3E5 925D
8FE3E6 9260
8FE3E7 9261
8FE3E8 9265
8FE3E9 9267
8FE3EA 9268
8FE3EB 9269
8FE3EC 926E
8FE3ED 926F
8FE3EE 9270
8FE3EF 9275
8FE3F0 9276
8FE3F1 9277
8FE3F2 9278
8FE3F3 9279
8FE3F4 927B
8FE3F5 927C
8FE3F6 927D
8FE3F7 927F
8FE3F8 9288
8FE3F9 9289
8FE3FA 928A
8FE3FB 928D
8FE3FC 928E
8FE3FD 9292
8FE3FE 9297
8FE4A1 9299
8FE4A2 929F
8FE4A3 92A0
8FE4A4 92A4
8FE4A5 92A5
8FE4A6 92A7
8FE4A7 92A8
8FE4A8 92AB
8FE4A9 92AF
8FE4AA 92B2
8FE4AB 92B6
8FE4AC 92B8
8FE4AD 92BA
8FE4AE 92BB
8FE4AF 92BC
8FE4B0 92BD
8FE4B1 92BF
8FE4B2 92C0
8FE4B3 92C1
8FE4B4 92C2
8FE4B5 92C3
8FE4B6 92C5
8FE4B7 92C6
8FE4B8 92C7
8FE4B9 92C8
8FE4BA 92CB
8FE4BB 92CC
8FE4BC 92CD
8FE4BD 92CE
8FE4BE 92D0
8FE4BF 92D3
8FE4C0 92D5
8FE4C1 92D7
8FE4C2 92D8
8FE4C3 92D9
8FE4C4 92DC
8FE4C5 92DD
8FE4C6 92DF
8FE4C7 92E0
8FE4C8 92E1
8FE4C9 92E3
8FE4CA 92E5
8FE4CB 92E7
8FE4CC 92E8
8FE4CD 92EC
8FE4CE 92EE
8FE4CF 92F0
8FE4D0 92F9
8FE4D1 92FB
8FE4D2 92FF
8FE4D3 9300
8FE4D4 9302
8FE4D5 9308
8FE4D6 930D
8FE4D7 9311
8FE4D8 9314
8FE4D9 9315
8FE4DA 931C
8FE4DB 931D
8FE4DC 931E
8FE4DD 931F
8FE4DE 9321
8FE4DF 9324
8FE4E0 9325
8FE4E1 9327
8FE4E2 9329
8FE4E3 932A
8FE4E4 9333
8FE4E5 9334
8FE4E6 9336
8FE4E7 9337
8FE4E8 9347
8FE4E9 9348
8FE4EA 9349
8FE4EB 9350
8FE4EC 9351
8FE4ED 9352
8FE4EE 9355
8FE4EF 9357
8FE4F0 9358
8FE4F1 935A
8FE4F2 935E
8FE4F3 9364
8FE4F4 9365
8FE4F5 9367
8FE4F6 9369
8FE4F7 936A
8FE4F8 936D
8FE4F9 936F
8FE4FA 9370
8FE4FB 9371
8FE4FC 9373
8FE4FD 9374
8FE4FE 9376
8FE5A1 937A
8FE5A2 937D
8FE5A3 937F
8FE5A4 9380
8FE5A5 9381
8FE5A6 9382
8FE5A7 9388
8FE5A8 938A
8FE5A9 938B
8FE5AA 938D
8FE5AB 938F
8FE5AC 9392
8FE5AD 9395
8FE5AE 9398
8FE5AF 939B
8FE5B0 939E
8FE5B1 93A1
8FE5B2 93A3
8FE5B3 93A4
8FE5B4 93A6
8FE5B5 93A8
8FE5B6 93AB
8FE5B7 93B4
8FE5B8 93B5
8FE5B9 93B6
8FE5BA 93BA
8FE5BB 93A9
8FE5BC 93C1
8FE5BD 93C4
8FE5BE 93C5
8FE5BF 93C6
8FE5C0 93C7
8FE5C1 93C9
8FE5C2 93CA
8FE5C3 93CB
8FE5C4 93CC
8FE5C5 93CD
8FE5C6 93D3
8FE5C7 93D9
8FE5C8 93DC
8FE5C9 93DE
8FE5CA 93DF
8FE5CB 93E2
8FE5CC 93E6
8FE5CD 93E7
8FE5CE 93F9
8FE5CF 93F7
8FE5D0 93F8
8FE5D1 93FA
8FE5D2 93FB
8FE5D3 93FD
8FE5D4 9401
8FE5D5 9402
8FE5D6 9404
8FE5D7 9408
8FE5D8 9409
8FE5D9 940D
8FE5DA 940E
8FE5DB 940F
8FE5DC 9415
8FE5DD 9416
8FE5DE 9417
8FE5DF 941F
8FE5E0 942E
8FE5E1 942F
8FE5E2 9431
8FE5E3 9432
8FE5E4 9433
8FE5E5 9434
8FE5E6 943B
8FE5E7 943F
8FE5E8 943D
8FE5E9 9443
8FE5EA 9445
8FE5EB 9448
8FE5EC 944A
8FE5ED 944C
8FE5EE 9455
8FE5EF 9459
8FE5F0 945C
8FE5F1 945F
8FE5F2 9461
8FE5F3 9463
8FE5F4 9468
8FE5F5 946B
8FE5F6 946D
8FE5F7 946E
8FE5F8 946F
8FE5F9 9471
8FE5FA 9472
8FE5FB 9484
8FE5FC 9483
8FE5FD 9578
8FE5FE 9579
8FE6A1 957E
8FE6A2 9584
8FE6A3 9588
8FE6A4 958C
8FE6A5 958D
8FE6A6 958E
8FE6A7 959D
8FE6A8 959E
8FE6A9 959F
8FE6AA 95A1
8FE6AB 95A6
8FE6AC 95A9
8FE6AD 95AB
8FE6AE 95AC
8FE6AF 95B4
8FE6B0 95B6
8FE6B1 95BA
8FE6B2 95BD
8FE6B3 95BF
8FE6B4 95C6
8FE6B5 95C8
8FE6B6 95C9
8FE6B7 95CB
8FE6B8 95D0
8FE6B9 95D1
8FE6BA 95D2
8FE6BB 95D3
8FE6BC 95D9
8FE6BD 95DA
8FE6BE 95DD
8FE6BF 95DE
8FE6C0 95DF
8FE6C1 95E0
8FE6C2 95E4
8FE6C3 95E6
8FE6C4 961D
8FE6C5 961E
8FE6C6 9622
8FE6C7 9624
8FE6C8 9625
8FE6C9 9626
8FE6CA 962C
8FE6CB 9631
8FE6CC 9633
8FE6CD 9637
8FE6CE 9638
8FE6CF 9639
8FE6D0 963A
8FE6D1 963C
8FE6D2 963D
8FE6D3 9641
8FE6D4 9652
8FE6D5 9654
8FE6D6 9656
8FE6D7 9657
8FE6D8 9658
8FE6D9 9661
8FE6DA 966E
8FE6DB 9674
8FE6DC 967B
8FE6DD 967C
8FE6DE 967E
8FE6DF 967F
8FE6E0 9681
8FE6E1 9682
8FE6E2 9683
8FE6E3 9684
8FE6E4 9689
8FE6E5 9691
8FE6E6 9696
8FE6E7 969A
8FE6E8 969D
8FE6E9 969F
8FE6EA 96A4
8FE6EB 96A5
8FE6EC 96A6
8FE6ED 96A9
8FE6EE 96AE
8FE6EF 96AF
8FE6F0 96B3
8FE6F1 96BA
8FE6F2 96CA
8FE6F3 96D2
8FE6F4 5DB2
8FE6F5 96D8
8FE6F6 96DA
8FE6F7 96DD
8FE6F8 96DE
8FE6F9 96DF
8FE6FA 96E9
8FE6FB 96EF
8FE6FC 96F1
8FE6FD 96FA
8FE6FE 9702
8FE7A1 9703
8FE7A2 9705
8FE7A3 9709
8FE7A4 971A
8FE7A5 971B
8FE7A6 971D
8FE7A7 9721
8FE7A8 9722
8FE7A9 9723
8FE7AA 9728
8FE7AB 9731
8FE7AC 9733
8FE7AD 9741
8FE7AE 9743
8FE7AF 974A
8FE7B0 974E
8FE7B1 974F
8FE7B2 9755
8FE7B3 9757
8FE7B4 9758
8FE7B5 975A
8FE7B6 975B
8FE7B7 9763
8FE7B8 9767
8FE7B9 976A
8FE7BA 976E
8FE7BB 9773
8FE7BC 9776
8FE7BD 9777
8FE7BE 9778
8FE7BF 977B
8FE7C0 977D
8FE7C1 977F
8FE7C2 9780
8FE7C3 9789
8FE7C4 9795
8FE7C5 9796
8FE7C6 9797
8FE7C7 9799
8FE7C8 979A
8FE7C9 979E
8FE7CA 979F
8FE7CB 97A2
8FE7CC 97AC
8FE7CD 97AE
8FE7CE 97B1
8FE7CF 97B2
8FE7D0 97B5
8FE7D1 97B6
8FE7D2 97B8
8FE7D3 97B9
8FE7D4 97BA
8FE7D5 97BC
8FE7D6 97BE
8FE7D7 97BF
8FE7D8 97C1
8FE7D9 97C4
8FE7DA 97C5
8FE7DB 97C7
8FE7DC 97C9
8FE7DD 97CA
8FE7DE 97CC
8FE7DF 97CD
8FE7E0 97CE
8FE7E1 97D0
8FE7E2 97D1
8FE7E3 97D4
8FE7E4 97D7
8FE7E5 97D8
8FE7E6 97D9
8FE7E7 97DD
8FE7E8 97DE
8FE7E9 97E0
8FE7EA 97DB
8FE7EB 97E1
8FE7EC 97E4
8FE7ED 97EF
8FE7EE 97F1
8FE7EF 97F4
8FE7F0 97F7
8FE7F1 97F8
8FE7F2 97FA
8FE7F3 9807
8FE7F4 980A
8FE7F5 9819
8FE7F6 980D
8FE7F7 980E
8FE7F8 9814
8FE7F9 9816
8FE7FA 981C
8FE7FB 981E
8FE7FC 9820
8FE7FD 9823
8FE7FE 9826
8FE8A1 982B
8FE8A2 982E
8FE8A3 982F
8FE8A4 9830
8FE8A5 9832
8FE8A6 9833
8FE8A7 9835
8FE8A8 9825
8FE8A9 983E
8FE8AA 9844
8FE8AB 9847
8FE8AC 984A
8FE8AD 9851
8FE8AE 9852
8FE8AF 9853
8FE8B0 9856
8FE8B1 9857
8FE8B2 9859
8FE8B3 985A
8FE8B4 9862
8FE8B5 9863
8FE8B6 9865
8FE8B7 9866
8FE8B8 986A
8FE8B9 986C
8FE8BA 98AB
8FE8BB 98AD
8FE8BC 98AE
8FE8BD 98B0
8FE8BE 98B4
8FE8BF 98B7
8FE8C0 98B8
8FE8C1 98BA
8FE8C2 98BB
8FE8C3 98BF
8FE8C4 98C2
8FE8C5 98C5
8FE8C6 98C8
8FE8C7 98CC
8FE8C8 98E1
8FE8C9 98E3
8FE8CA 98E5
8FE8CB 98E6
8FE8CC 98E7
8FE8CD 98EA
8FE8CE 98F3
8FE8CF 98F6
8FE8D0 9902
8FE8D1 9907
8FE8D2 9908
8FE8D3 9911
8FE8D4 9915
8FE8D5 9916
8FE8D6 9917
8FE8D7 991A
8FE8D8 991B
8FE8D9 991C
8FE8DA 991F
8FE8DB 9922
8FE8DC 9926
8FE8DD 9927
8FE8DE 992B
8FE8DF 9931
8FE8E0 9932
8FE8E1 9933
8FE8E2 9934
8FE8E3 9935
8FE8E4 9939
8FE8E5 993A
8FE8E6 993B
8FE8E7 993C
8FE8E8 9940
8FE8E9 9941
8FE8EA 9946
8FE8EB 9947
8FE8EC 9948
8FE8ED 994D
8FE8EE 994E
8FE8EF 9954
8FE8F0 9958
8FE8F1 9959
8FE8F2 995B
8FE8F3 995C
8FE8F4 995E
8FE8F5 995F
8FE8F6 9960
8FE8F7 999B
8FE8F8 999D
8FE8F9 999F
8FE8FA 99A6
8FE8FB 99B0
8FE8FC 99B1
8FE8FD 99B2
8FE8FE 99B5
8FE9A1 99B9
8FE9A2 99BA
8FE9A3 99BD
8FE9A4 99BF
8FE9A5 99C3
8FE9A6 99C9
8FE9A7 99D3
8FE9A8 99D4
8FE9A9 99D9
8FE9AA 99DA
8FE9AB 99DC
8FE9AC 99DE
8FE9AD 99E7
8FE9AE 99EA
8FE9AF 99EB
8FE9B0 99EC
8FE9B1 99F0
8FE9B2 99F4
8FE9B3 99F5
8FE9B4 99F9
8FE9B5 99FD
8FE9B6 99FE
8FE9B7 9A02
8FE9B8 9A03
8FE9B9 9A04
8FE9BA 9A0B
8FE9BB 9A0C
8FE9BC 9A10
8FE9BD 9A11
8FE9BE 9A16
8FE9BF 9A1E
8FE9C0 9A20
8FE9C1 9A22
8FE9C2 9A23
8FE9C3 9A24
8FE9C4 9A27
8FE9C5 9A2D
8FE9C6 9A2E
8FE9C7 9A33
8FE9C8 9A35
8FE9C9 9A36
8FE9CA 9A38
8FE9CB 9A47
8FE9CC 9A41
8FE9CD 9A44
8FE9CE 9A4A
8FE9CF 9A4B
8FE9D0 9A4C
8FE9D1 9A4E
8FE9D2 9A51
8FE9D3 9A54
8FE9D4 9A56
8FE9D5 9A5D
8FE9D6 9AAA
8FE9D7 9AAC
8FE9D8 9AAE
8FE9D9 9AAF
8FE9DA 9AB2
8FE9DB 9AB4
8FE9DC 9AB5
8FE9DD 9AB6
8FE9DE 9AB9
8FE9DF 9ABB
8FE9E0 9ABE
8FE9E1 9ABF
8FE9E2 9AC1
8FE9E3 9AC3
8FE9E4 9AC6
8FE9E5 9AC8
8FE9E6 9ACE
8FE9E7 9AD0
8FE9E8 9AD2
8FE9E9 9AD5
8FE9EA 9AD6
8FE9EB 9AD7
8FE9EC 9ADB
8FE9ED 9ADC
8FE9EE 9AE0
8FE9EF 9AE4
8FE9F0 9AE5
8FE9F1 9AE7
8FE9F2 9AE9
8FE9F3 9AEC
8FE9F4 9AF2
8FE9F5 9AF3
8FE9F6 9AF5
8FE9F7 9AF9
8FE9F8 9AFA
8FE9F9 9AFD
8FE9FA 9AFF
8FE9FB 9B00
8FE9FC 9B01
8FE9FD 9B02
8FE9FE 9B03
8FEAA1 9B04
8FEAA2 9B05
8FEAA3 9B08
8FEAA4 9B09
8FEAA5 9B0B
8FEAA6 9B0C
8FEAA7 9B0D
8FEAA8 9B0E
8FEAA9 9B10
8FEAAA 9B12
8FEAAB 9B16
8FEAAC 9B19
8FEAAD 9B1B
8FEAAE 9B1C
8FEAAF 9B20
8FEAB0 9B26
8FEAB1 9B2B
8FEAB2 9B2D
8FEAB3 9B33
8FEAB4 9B34
8FEAB5 9B35
8FEAB6 9B37
8FEAB7 9B39
8FEAB8 9B3A
8FEAB9 9B3D
8FEABA 9B48
8FEABB 9B4B
8FEABC 9B4C
8FEABD 9B55
8FEABE 9B56
8FEABF 9B57
8FEAC0 9B5B
8FEAC1 9B5E
8FEAC2 9B61
8FEAC3 9B63
8FEAC4 9B65
8FEAC5 9B66
8FEAC6 9B68
8FEAC7 9B6A
8FEAC8 9B6B
8FEAC9 9B6C
8FEACA 9B6D
8FEACB 9B6E
8FEACC 9B73
8FEACD 9B75
8FEACE 9B77
8FEACF 9B78
8FEAD0 9B79
8FEAD1 9B7F
8FEAD2 9B80
8FEAD3 9B84
8FEAD4 9B85
8FEAD5 9B86
8FEAD6 9B87
8FEAD7 9B89
8FEAD8 9B8A
8FEAD9 9B8B
8FEADA 9B8D
8FEADB 9B8F
8FEADC 9B90
8FEADD 9B94
8FEADE 9B9A
8FEADF 9B9D
8FEAE0 9B9E
8FEAE1 9BA6
8FEAE2 9BA7
8FEAE3 9BA9
8FEAE4 9BAC
8FEAE5 9BB0
8FEAE6 9BB1
8FEAE7 9BB2
8FEAE8 9BB7
8FEAE9 9BB8
8FEAEA 9BBB
8FEAEB 9BBC
8FEAEC 9BBE
8FEAED 9BBF
8FEAEE 9BC1
8FEAEF 9BC7
8FEAF0 9BC8
8FEAF1 9BCE
8FEAF2 9BD0
8FEAF3 9BD7
8FEAF4 9BD8
8FEAF5 9BDD
8FEAF6 9BDF
8FEAF7 9BE5
8FEAF8 9BE7
8FEAF9 9BEA
8FEAFA 9BEB
8FEAFB 9BEF
8FEAFC 9BF3
8FEAFD 9BF7
8FEAFE 9BF8
8FEBA1 9BF9
8FEBA2 9BFA
8FEBA3 9BFD
8FEBA4 9BFF
8FEBA5 9C00
8FEBA6 9C02
8FEBA7 9C0B
8FEBA8 9C0F
8FEBA9 9C11
8FEBAA 9C16
8FEBAB 9C18
8FEBAC 9C19
8FEBAD 9C1A
8FEBAE 9C1C
8FEBAF 9C1E
8FEBB0 9C22
8FEBB1 9C23
8FEBB2 9C26
8FEBB3 9C27
8FEBB4 9C28
8FEBB5 9C29
8FEBB6 9C2A
8FEBB7 9C31
8FEBB8 9C35
8FEBB9 9C36
8FEBBA 9C37
8FEBBB 9C3D
8FEBBC 9C41
8FEBBD 9C43
8FEBBE 9C44
8FEBBF 9C45
8FEBC0 9C49
8FEBC1 9C4A
8FEBC2 9C4E
8FEBC3 9C4F
8FEBC4 9C50
8FEBC5 9C53
8FEBC6 9C54
8FEBC7 9C56
8FEBC8 9C58
8FEBC9 9C5B
8FEBCA 9C5D
8FEBCB 9C5E
8FEBCC 9C5F
8FEBCD 9C63
8FEBCE 9C69
8FEBCF 9C6A
8FEBD0 9C5C
8FEBD1 9C6B
8FEBD2 9C68
8FEBD3 9C6E
8FEBD4 9C70
8FEBD5 9C72
8FEBD6 9C75
8FEBD7 9C77
8FEBD8 9C7B
8FEBD9 9CE6
8FEBDA 9CF2
8FEBDB 9CF7
8FEBDC 9CF9
8FEBDD 9D0B
8FEBDE 9D02
8FEBDF 9D11
8FEBE0 9D17
8FEBE1 9D18
8FEBE2 9D1C
8FEBE3 9D1D
8FEBE4 9D1E
8FEBE5 9D2F
8FEBE6 9D30
8FEBE7 9D32
8FEBE8 9D33
8FEBE9 9D34
8FEBEA 9D3A
8FEBEB 9D3C
8FEBEC 9D45
8FEBED 9D3D
8FEBEE 9D42
8FEBEF 9D43
8FEBF0 9D47
8FEBF1 9D4A
8FEBF2 9D53
8FEBF3 9D54
8FEBF4 9D5F
8FEBF5 9D63
8FEBF6 9D62
8FEBF7 9D65
8FEBF8 9D69
8FEBF9 9D6A
8FEBFA 9D6B
8FEBFB 9D70
8FEBFC 9D76
8FEBFD 9D77
8FEBFE 9D7B
8FECA1 9D7C
8FECA2 9D7E
8FECA3 9D83
8FECA4 9D84
8FECA5 9D86
8FECA6 9D8A
8FECA7 9D8D
8FECA8 9D8E
8FECA9 9D92
8FECAA 9D93
8FECAB 9D95
8FECAC 9D96
8FECAD 9D97
8FECAE 9D98
8FECAF 9DA1
8FECB0 9DAA
8FECB1 9DAC
8FECB2 9DAE
8FECB3 9DB1
8FECB4 9DB5
8FECB5 9DB9
8FECB6 9DBC
8FECB7 9DBF
8FECB8 9DC3
8FECB9 9DC7
8FECBA 9DC9
8FECBB 9DCA
8FECBC 9DD4
8FECBD 9DD5
8FECBE 9DD6
8FECBF 9DD7
8FECC0 9DDA
8FECC1 9DDE
8FECC2 9DDF
8FECC3 9DE0
8FECC4 9DE5
8FECC5 9DE7
8FECC6 9DE9
8FECC7 9DEB
8FECC8 9DEE
8FECC9 9DF0
8FECCA 9DF3
8FECCB 9DF4
8FECCC 9DFE
8FECCD 9E0A
8FECCE 9E02
8FECCF 9E07
8FECD0 9E0E
8FECD1 9E10
8FECD2 9E11
8FECD3 9E12
8FECD4 9E15
8FECD5 9E16
8FECD6 9E19
8FECD7 9E1C
8FECD8 9E1D
8FECD9 9E7A
8FECDA 9E7B
8FECDB 9E7C
8FECDC 9E80
8FECDD 9E82
8FECDE 9E83
8FECDF 9E84
8FECE0 9E85
8FECE1 9E87
8FECE2 9E8E
8FECE3 9E8F
8FECE4 9E96
8FECE5 9E98
8FECE6 9E9B
8FECE7 9E9E
8FECE8 9EA4
8FECE9 9EA8
8FECEA 9EAC
8FECEB 9EAE
8FECEC 9EAF
8FECED 9EB0
8FECEE 9EB3
8FECEF 9EB4
8FECF0 9EB5
8FECF1 9EC6
8FECF2 9EC8
8FECF3 9ECB
8FECF4 9ED5
8FECF5 9EDF
8FECF6 9EE4
8FECF7 9EE7
8FECF8 9EEC
8FECF9 9EED
8FECFA 9EEE
8FECFB 9EF0
8FECFC 9EF1
8FECFD 9EF2
8FECFE 9EF5
8FEDA1 9EF8
8FEDA2 9EFF
8FEDA3 9F02
8FEDA4 9F03
8FEDA5 9F09
8FEDA6 9F0F
8FEDA7 9F10
8FEDA8 9F11
8FEDA9 9F12
8FEDAA 9F14
8FEDAB 9F16
8FEDAC 9F17
8FEDAD 9F19
8FEDAE 9F1A
8FEDAF 9F1B
8FEDB0 9F1F
8FEDB1 9F22
8FEDB2 9F26
8FEDB3 9F2A
8FEDB4 9F2B
8FEDB5 9F2F
8FEDB6 9F31
8FEDB7 9F32
8FEDB8 9F34
8FEDB9 9F37
8FEDBA 9F39
8FEDBB 9F3A
8FEDBC 9F3C
8FEDBD 9F3D
8FEDBE 9F3F
8FEDBF 9F41
8FEDC0 9F43
8FEDC1 9F44
8FEDC2 9F45
8FEDC3 9F46
8FEDC4 9F47
8FEDC5 9F53
8FEDC6 9F55
8FEDC7 9F56
8FEDC8 9F57
8FEDC9 9F58
8FEDCA 9F5A
8FEDCB 9F5D
8FEDCC 9F5E
8FEDCD 9F68
8FEDCE 9F69
8FEDCF 9F6D
8FEDD0 9F6E
8FEDD1 9F6F
8FEDD2 9F70
8FEDD3 9F71
8FEDD4 9F73
8FEDD5 9F75
8FEDD6 9F7A
8FEDD7 9F7D
8FEDD8 9F8F
8FEDD9 9F90
8FEDDA 9F91
8FEDDB 9F92
8FEDDC 9F94
8FEDDD 9F96
8FEDDE 9F97
8FEDDF 9F9E
8FEDE0 9FA1
8FEDE1 9FA2
8FEDE2 9FA3
8FEDE3 9FA5
8FF3F3 2170
8FF3F4 2171
8FF3F5 2172
8FF3F6 2173
8FF3F7 2174
8FF3F8 2175
8FF3F9 2176
8FF3FA 2177
8FF3FB 2178
8FF3FC 2179
8FF3FD 2160
8FF3FE 2161
8FF4A1 2162
8FF4A2 2163
8FF4A3 2164
8FF4A4 2165
8FF4A5 2166
8FF4A6 2167
8FF4A7 2168
8FF4A8 2169
8FF4A9 FF07
8FF4AA FF02
8FF4AB 3231
8FF4AC 2116
8FF4AD 2121
8FF4AE 70BB
8FF4AF 4EFC
8FF4B0 50F4
8FF4B1 51EC
8FF4B2 5307
8FF4B3 5324
8FF4B4 FA0E
8FF4B5 548A
8FF4B6 5759
8FF4B7 FA0F
8FF4B8 FA10
8FF4B9 589E
8FF4BA 5BEC
8FF4BB 5CF5
8FF4BC 5D53
8FF4BD FA11
8FF4BE 5FB7
8FF4BF 6085
8FF4C0 6120
8FF4C1 654E
8FF4C2 663B
8FF4C3 6665
8FF4C4 FA12
8FF4C5 F929
8FF4C6 6801
8FF4C7 FA13
8FF4C8 FA14
8FF4C9 6A6B
8FF4CA 6AE2
8FF4CB 6DF8
8FF4CC 6DF2
8FF4CD 7028
8FF4CE FA15
8FF4CF FA16
8FF4D0 7501
8FF4D1 7682
8FF4D2 769E
8FF4D3 FA17
8FF4D4 7930
8FF4D5 FA18
8FF4D6 FA19
8FF4D7 FA1A
8FF4D8 FA1B
8FF4D9 7AE7
8FF4DA FA1C
8FF4DB FA1D
8FF4DC 7DA0
8FF4DD 7DD6
8FF4DE FA1E
8FF4DF 8362
8FF4E0 FA1F
8FF4E1 85B0
8FF4E2 FA20
8FF4E3 FA21
8FF4E4 8807
8FF4E5 FA22
8FF4E6 8B7F
8FF4E7 8CF4
8FF4E8 8D76
8FF4E9 FA23
8FF4EA FA24
8FF4EB FA25
8FF4EC 90DE
8FF4ED FA26
8FF4EE 9115
8FF4EF FA27
8FF4F0 FA28
8FF4F1 9592
8FF4F2 F9DC
8FF4F3 FA29
8FF4F4 973B
8FF4F5 974D
8FF4F6 9751
8FF4F7 FA2A
8FF4F8 FA2B
8FF4F9 FA2C
8FF4FA 999E
8FF4FB 9AD9
8FF4FC 9B72
8FF4FD FA2D
8FF4FE 9ED1
8FF5A1 E3AC
8FF5A2 E3AD
8FF5A3 E3AE
8FF5A4 E3AF
8FF5A5 E3B0
8FF5A6 E3B1
8FF5A7 E3B2
8FF5A8 E3B3
8FF5A9 E3B4
8FF5AA E3B5
8FF5AB E3B6
8FF5AC E3B7
8FF5AD E3B8
8FF5AE E3B9
8FF5AF E3BA
8FF5B0 E3BB
8FF5B1 E3BC
8FF5B2 E3BD
8FF5B3 E3BE
8FF5B4 E3BF
8FF5B5 E3C0
8FF5B6 E3C1
8FF5B7 E3C2
8FF5B8 E3C3
8FF5B9 E3C4
8FF5BA E3C5
8FF5BB E3C6
8FF5BC E3C7
8FF5BD E3C8
8FF5BE E3C9
8FF5BF E3CA
8FF5C0 E3CB
8FF5C1 E3CC
8FF5C2 E3CD
8FF5C3 E3CE
8FF5C4 E3CF
8FF5C5 E3D0
8FF5C6 E3D1
8FF5C7 E3D2
8FF5C8 E3D3
8FF5C9 E3D4
8FF5CA E3D5
8FF5CB E3D6
8FF5CC E3D7
8FF5CD E3D8
8FF5CE E3D9
8FF5CF E3DA
8FF5D0 E3DB
8FF5D1 E3DC
8FF5D2 E3DD
8FF5D3 E3DE
8FF5D4 E3DF
8FF5D5 E3E0
8FF5D6 E3E1
8FF5D7 E3E2
8FF5D8 E3E3
8FF5D9 E3E4
8FF5DA E3E5
8FF5DB E3E6
8FF5DC E3E7
8FF5DD E3E8
8FF5DE E3E9
8FF5DF E3EA
8FF5E0 E3EB
8FF5E1 E3EC
8FF5E2 E3ED
8FF5E3 E3EE
8FF5E4 E3EF
8FF5E5 E3F0
8FF5E6 E3F1
8FF5E7 E3F2
8FF5E8 E3F3
8FF5E9 E3F4
8FF5EA E3F5
8FF5EB E3F6
8FF5EC E3F7
8FF5ED E3F8
8FF5EE E3F9
8FF5EF E3FA
8FF5F0 E3FB
8FF5F1 E3FC
8FF5F2 E3FD
8FF5F3 E3FE
8FF5F4 E3FF
8FF5F5 E400
8FF5F6 E401
8FF5F7 E402
8FF5F8 E403
8FF5F9 E404
8FF5FA E405
8FF5FB E406
8FF5FC E407
8FF5FD E408
8FF5FE E409
8FF6A1 E40A
8FF6A2 E40B
8FF6A3 E40C
8FF6A4 E40D
8FF6A5 E40E
8FF6A6 E40F
8FF6A7 E410
8FF6A8 E411
8FF6A9 E412
8FF6AA E413
8FF6AB E414
8FF6AC E415
8FF6AD E416
8FF6AE E417
8FF6AF E418
8FF6B0 E419
8FF6B1 E41A
8FF6B2 E41B
8FF6B3 E41C
8FF6B4 E41D
8FF6B5 E41E
8FF6B6 E41F
8FF6B7 E420
8FF6B8 E421
8FF6B9 E422
8FF6BA E423
8FF6BB E424
8FF6BC E425
8FF6BD E426
8FF6BE E427
8FF6BF E428
8FF6C0 E429
8FF6C1 E42A
8FF6C2 E42B
8FF6C3 E42C
8FF6C4 E42D
8FF6C5 E42E
8FF6C6 E42F
8FF6C7 E430
8FF6C8 E431
8FF6C9 E432
8FF6CA E433
8FF6CB E434
8FF6CC E435
8FF6CD E436
8FF6CE E437
8FF6CF E438
8FF6D0 E439
8FF6D1 E43A
8FF6D2 E43B
8FF6D3 E43C
8FF6D4 E43D
8FF6D5 E43E
8FF6D6 E43F
8FF6D7 E440
8FF6D8 E441
8FF6D9 E442
8FF6DA E443
8FF6DB E444
8FF6DC E445
8FF6DD E446
8FF6DE E447
8FF6DF E448
8FF6E0 E449
8FF6E1 E44A
8FF6E2 E44B
8FF6E3 E44C
8FF6E4 E44D
8FF6E5 E44E
8FF6E6 E44F
8FF6E7 E450
8FF6E8 E451
8FF6E9 E452
8FF6EA E453
8FF6EB E454
8FF6EC E455
8FF6ED E456
8FF6EE E457
8FF6EF E458
8FF6F0 E459
8FF6F1 E45A
8FF6F2 E45B
8FF6F3 E45C
8FF6F4 E45D
8FF6F5 E45E
8FF6F6 E45F
8FF6F7 E460
8FF6F8 E461
8FF6F9 E462
8FF6FA E463
8FF6FB E464
8FF6FC E465
8FF6FD E466
8FF6FE E467
8FF7A1 E468
8FF7A2 E469
8FF7A3 E46A
8FF7A4 E46B
8FF7A5 E46C
8FF7A6 E46D
8FF7A7 E46E
8FF7A8 E46F
8FF7A9 E470
8FF7AA E471
8FF7AB E472
8FF7AC E473
8FF7AD E474
8FF7AE E475
8FF7AF E476
8FF7B0 E477
8FF7B1 E478
8FF7B2 E479
8FF7B3 E47A
8FF7B4 E47B
8FF7B5 E47C
8FF7B6 E47D
8FF7B7 E47E
8FF7B8 E47F
8FF7B9 E480
8FF7BA E481
8FF7BB E482
8FF7BC E483
8FF7BD E484
8FF7BE E485
8FF7BF E486
8FF7C0 E487
8FF7C1 E488
8FF7C2 E489
8FF7C3 E48A
8FF7C4 E48B
8FF7C5 E48C
8FF7C6 E48D
8FF7C7 E48E
8FF7C8 E48F
8FF7C9 E490
8FF7CA E491
8FF7CB E492
8FF7CC E493
8FF7CD E494
8FF7CE E495
8FF7CF E496
8FF7D0 E497
8FF7D1 E498
8FF7D2 E499
8FF7D3 E49A
8FF7D4 E49B
8FF7D5 E49C
8FF7D6 E49D
8FF7D7 E49E
8FF7D8 E49F
8FF7D9 E4A0
8FF7DA E4A1
8FF7DB E4A2
8FF7DC E4A3
8FF7DD E4A4
8FF7DE E4A5
8FF7DF E4A6
8FF7E0 E4A7
8FF7E1 E4A8
8FF7E2 E4A9
8FF7E3 E4AA
8FF7E4 E4AB
8FF7E5 E4AC
8FF7E6 E4AD
8FF7E7 E4AE
8FF7E8 E4AF
8FF7E9 E4B0
8FF7EA E4B1
8FF7EB E4B2
8FF7EC E4B3
8FF7ED E4B4
8FF7EE E4B5
8FF7EF E4B6
8FF7F0 E4B7
8FF7F1 E4B8
8FF7F2 E4B9
8FF7F3 E4BA
8FF7F4 E4BB
8FF7F5 E4BC
8FF7F6 E4BD
8FF7F7 E4BE
8FF7F8 E4BF
8FF7F9 E4C0
8FF7FA E4C1
8FF7FB E4C2
8FF7FC E4C3
8FF7FD E4C4
8FF7FE E4C5
8FF8A1 E4C6
8FF8A2 E4C7
8FF8A3 E4C8
8FF8A4 E4C9
8FF8A5 E4CA
8FF8A6 E4CB
8FF8A7 E4CC
8FF8A8 E4CD
8FF8A9 E4CE
8FF8AA E4CF
8FF8AB E4D0
8FF8AC E4D1
8FF8AD E4D2
8FF8AE E4D3
8FF8AF E4D4
8FF8B0 E4D5
8FF8B1 E4D6
8FF8B2 E4D7
8FF8B3 E4D8
8FF8B4 E4D9
8FF8B5 E4DA
8FF8B6 E4DB
8FF8B7 E4DC
8FF8B8 E4DD
8FF8B9 E4DE
8FF8BA E4DF
8FF8BB E4E0
8FF8BC E4E1
8FF8BD E4E2
8FF8BE E4E3
8FF8BF E4E4
8FF8C0 E4E5
8FF8C1 E4E6
8FF8C2 E4E7
8FF8C3 E4E8
8FF8C4 E4E9
8FF8C5 E4EA
8FF8C6 E4EB
8FF8C7 E4EC
8FF8C8 E4ED
8FF8C9 E4EE
8FF8CA E4EF
8FF8CB E4F0
8FF8CC E4F1
8FF8CD E4F2
8FF8CE E4F3
8FF8CF E4F4
8FF8D0 E4F5
8FF8D1 E4F6
8FF8D2 E4F7
8FF8D3 E4F8
8FF8D4 E4F9
8FF8D5 E4FA
8FF8D6 E4FB
8FF8D7 E4FC
8FF8D8 E4FD
8FF8D9 E4FE
8FF8DA E4FF
8FF8DB E500
8FF8DC E501
8FF8DD E502
8FF8DE E503
8FF8DF E504
8FF8E0 E505
8FF8E1 E506
8FF8E2 E507
8FF8E3 E508
8FF8E4 E509
8FF8E5 E50A
8FF8E6 E50B
8FF8E7 E50C
8FF8E8 E50D
8FF8E9 E50E
8FF8EA E50F
8FF8EB E510
8FF8EC E511
8FF8ED E512
8FF8EE E513
8FF8EF E514
8FF8F0 E515
8FF8F1 E516
8FF8F2 E517
8FF8F3 E518
8FF8F4 E519
8FF8F5 E51A
8FF8F6 E51B
8FF8F7 E51C
8FF8F8 E51D
8FF8F9 E51E
8FF8FA E51F
8FF8FB E520
8FF8FC E521
8FF8FD E522
8FF8FE E523
8FF9A1 E524
8FF9A2 E525
8FF9A3 E526
8FF9A4 E527
8FF9A5 E528
8FF9A6 E529
8FF9A7 E52A
8FF9A8 E52B
8FF9A9 E52C
8FF9AA E52D
8FF9AB E52E
8FF9AC E52F
8FF9AD E530
8FF9AE E531
8FF9AF E532
8FF9B0 E533
8FF9B1 E534
8FF9B2 E535
8FF9B3 E536
8FF9B4 E537
8FF9B5 E538
8FF9B6 E539
8FF9B7 E53A
8FF9B8 E53B
8FF9B9 E53C
8FF9BA E53D
8FF9BB E53E
8FF9BC E53F
8FF9BD E540
8FF9BE E541
8FF9BF E542
8FF9C0 E543
8FF9C1 E544
8FF9C2 E545
8FF9C3 E546
8FF9C4 E547
8FF9C5 E548
8FF9C6 E549
8FF9C7 E54A
8FF9C8 E54B
8FF9C9 E54C
8FF9CA E54D
8FF9CB E54E
8FF9CC E54F
8FF9CD E550
8FF9CE E551
8FF9CF E552
8FF9D0 E553
8FF9D1 E554
8FF9D2 E555
8FF9D3 E556
8FF9D4 E557
8FF9D5 E558
8FF9D6 E559
8FF9D7 E55A
8FF9D8 E55B
8FF9D9 E55C
8FF9DA E55D
8FF9DB E55E
8FF9DC E55F
8FF9DD E560
8FF9DE E561
8FF9DF E562
8FF9E0 E563
8FF9E1 E564
8FF9E2 E565
8FF9E3 E566
8FF9E4 E567
8FF9E5 E568
8FF9E6 E569
8FF9E7 E56A
8FF9E8 E56B
8FF9E9 E56C
8FF9EA E56D
8FF9EB E56E
8FF9EC E56F
8FF9ED E570
8FF9EE E571
8FF9EF E572
8FF9F0 E573
8FF9F1 E574
8FF9F2 E575
8FF9F3 E576
8FF9F4 E577
8FF9F5 E578
8FF9F6 E579
8FF9F7 E57A
8FF9F8 E57B
8FF9F9 E57C
8FF9FA E57D
8FF9FB E57E
8FF9FC E57F
8FF9FD E580
8FF9FE E581
8FFAA1 E582
8FFAA2 E583
8FFAA3 E584
8FFAA4 E585
8FFAA5 E586
8FFAA6 E587
8FFAA7 E588
8FFAA8 E589
8FFAA9 E58A
8FFAAA E58B
8FFAAB E58C
8FFAAC E58D
8FFAAD E58E
8FFAAE E58F
8FFAAF E590
8FFAB0 E591
8FFAB1 E592
8FFAB2 E593
8FFAB3 E594
8FFAB4 E595
8FFAB5 E596
8FFAB6 E597
8FFAB7 E598
8FFAB8 E599
8FFAB9 E59A
8FFABA E59B
8FFABB E59C
8FFABC E59D
8FFABD E59E
8FFABE E59F
8FFABF E5A0
8FFAC0 E5A1
8FFAC1 E5A2
8FFAC2 E5A3
8FFAC3 E5A4
8FFAC4 E5A5
8FFAC5 E5A6
8FFAC6 E5A7
8FFAC7 E5A8
8FFAC8 E5A9
8FFAC9 E5AA
8FFACA E5AB
8FFACB E5AC
8FFACC E5AD
8FFACD E5AE
8FFACE E5AF
8FFACF E5B0
8FFAD0 E5B1
8FFAD1 E5B2
8FFAD2 E5B3
8FFAD3 E5B4
8FFAD4 E5B5
8FFAD5 E5B6
8FFAD6 E5B7
8FFAD7 E5B8
8FFAD8 E5B9
8FFAD9 E5BA
8FFADA E5BB
8FFADB E5BC
8FFADC E5BD
8FFADD E5BE
8FFADE E5BF
8FFADF E5C0
8FFAE0 E5C1
8FFAE1 E5C2
8FFAE2 E5C3
8FFAE3 E5C4
8FFAE4 E5C5
8FFAE5 E5C6
8FFAE6 E5C7
8FFAE7 E5C8
8FFAE8 E5C9
8FFAE9 E5CA
8FFAEA E5CB
8FFAEB E5CC
8FFAEC E5CD
8FFAED E5CE
8FFAEE E5CF
8FFAEF E5D0
8FFAF0 E5D1
8FFAF1 E5D2
8FFAF2 E5D3
8FFAF3 E5D4
8FFAF4 E5D5
8FFAF5 E5D6
8FFAF6 E5D7
8FFAF7 E5D8
8FFAF8 E5D9
8FFAF9 E5DA
8FFAFA E5DB
8FFAFB E5DC
8FFAFC E5DD
8FFAFD E5DE
8FFAFE E5DF
8FFBA1 E5E0
8FFBA2 E5E1
8FFBA3 E5E2
8FFBA4 E5E3
8FFBA5 E5E4
8FFBA6 E5E5
8FFBA7 E5E6
8FFBA8 E5E7
8FFBA9 E5E8
8FFBAA E5E9
8FFBAB E5EA
8FFBAC E5EB
8FFBAD E5EC
8FFBAE E5ED
8FFBAF E5EE
8FFBB0 E5EF
8FFBB1 E5F0
8FFBB2 E5F1
8FFBB3 E5F2
8FFBB4 E5F3
8FFBB5 E5F4
8FFBB6 E5F5
8FFBB7 E5F6
8FFBB8 E5F7
8FFBB9 E5F8
8FFBBA E5F9
8FFBBB E5FA
8FFBBC E5FB
8FFBBD E5FC
8FFBBE E5FD
8FFBBF E5FE
8FFBC0 E5FF
8FFBC1 E600
8FFBC2 E601
8FFBC3 E602
8FFBC4 E603
8FFBC5 E604
8FFBC6 E605
8FFBC7 E606
8FFBC8 E607
8FFBC9 E608
8FFBCA E609
8FFBCB E60A
8FFBCC E60B
8FFBCD E60C
8FFBCE E60D
8FFBCF E60E
8FFBD0 E60F
8FFBD1 E610
8FFBD2 E611
8FFBD3 E612
8FFBD4 E613
8FFBD5 E614
8FFBD6 E615
8FFBD7 E616
8FFBD8 E617
8FFBD9 E618
8FFBDA E619
8FFBDB E61A
8FFBDC E61B
8FFBDD E61C
8FFBDE E61D
8FFBDF E61E
8FFBE0 E61F
8FFBE1 E620
8FFBE2 E621
8FFBE3 E622
8FFBE4 E623
8FFBE5 E624
8FFBE6 E625
8FFBE7 E626
8FFBE8 E627
8FFBE9 E628
8FFBEA E629
8FFBEB E62A
8FFBEC E62B
8FFBED E62C
8FFBEE E62D
8FFBEF E62E
8FFBF0 E62F
8FFBF1 E630
8FFBF2 E631
8FFBF3 E632
8FFBF4 E633
8FFBF5 E634
8FFBF6 E635
8FFBF7 E636
8FFBF8 E637
8FFBF9 E638
8FFBFA E639
8FFBFB E63A
8FFBFC E63B
8FFBFD E63C
8FFBFE E63D
8FFCA1 E63E
8FFCA2 E63F
8FFCA3 E640
8FFCA4 E641
8FFCA5 E642
8FFCA6 E643
8FFCA7 E644
8FFCA8 E645
8FFCA9 E646
8FFCAA E647
8FFCAB E648
8FFCAC E649
8FFCAD E64A
8FFCAE E64B
8FFCAF E64C
8FFCB0 E64D
8FFCB1 E64E
8FFCB2 E64F
8FFCB3 E650
8FFCB4 E651
8FFCB5 E652
8FFCB6 E653
8FFCB7 E654
8FFCB8 E655
8FFCB9 E656
8FFCBA E657
8FFCBB E658
8FFCBC E659
8FFCBD E65A
8FFCBE E65B
8FFCBF E65C
8FFCC0 E65D
8FFCC1 E65E
8FFCC2 E65F
8FFCC3 E660
8FFCC4 E661
8FFCC5 E662
8FFCC6 E663
8FFCC7 E664
8FFCC8 E665
8FFCC9 E666
8FFCCA E667
8FFCCB E668
8FFCCC E669
8FFCCD E66A
8FFCCE E66B
8FFCCF E66C
8FFCD0 E66D
8FFCD1 E66E
8FFCD2 E66F
8FFCD3 E670
8FFCD4 E671
8FFCD5 E672
8FFCD6 E673
8FFCD7 E674
8FFCD8 E675
8FFCD9 E676
8FFCDA E677
8FFCDB E678
8FFCDC E679
8FFCDD E67A
8FFCDE E67B
8FFCDF E67C
8FFCE0 E67D
8FFCE1 E67E
8FFCE2 E67F
8FFCE3 E680
8FFCE4 E681
8FFCE5 E682
8FFCE6 E683
8FFCE7 E684
8FFCE8 E685
8FFCE9 E686
8FFCEA E687
8FFCEB E688
8FFCEC E689
8FFCED E68A
8FFCEE E68B
8FFCEF E68C
8FFCF0 E68D
8FFCF1 E68E
8FFCF2 E68F
8FFCF3 E690
8FFCF4 E691
8FFCF5 E692
8FFCF6 E693
8FFCF7 E694
8FFCF8 E695
8FFCF9 E696
8FFCFA E697
8FFCFB E698
8FFCFC E699
8FFCFD E69A
8FFCFE E69B
8FFDA1 E69C
8FFDA2 E69D
8FFDA3 E69E
8FFDA4 E69F
8FFDA5 E6A0
8FFDA6 E6A1
8FFDA7 E6A2
8FFDA8 E6A3
8FFDA9 E6A4
8FFDAA E6A5
8FFDAB E6A6
8FFDAC E6A7
8FFDAD E6A8
8FFDAE E6A9
8FFDAF E6AA
8FFDB0 E6AB
8FFDB1 E6AC
8FFDB2 E6AD
8FFDB3 E6AE
8FFDB4 E6AF
8FFDB5 E6B0
8FFDB6 E6B1
8FFDB7 E6B2
8FFDB8 E6B3
8FFDB9 E6B4
8FFDBA E6B5
8FFDBB E6B6
8FFDBC E6B7
8FFDBD E6B8
8FFDBE E6B9
8FFDBF E6BA
8FFDC0 E6BB
8FFDC1 E6BC
8FFDC2 E6BD
8FFDC3 E6BE
8FFDC4 E6BF
8FFDC5 E6C0
8FFDC6 E6C1
8FFDC7 E6C2
8FFDC8 E6C3
8FFDC9 E6C4
8FFDCA E6C5
8FFDCB E6C6
8FFDCC E6C7
8FFDCD E6C8
8FFDCE E6C9
8FFDCF E6CA
8FFDD0 E6CB
8FFDD1 E6CC
8FFDD2 E6CD
8FFDD3 E6CE
8FFDD4 E6CF
8FFDD5 E6D0
8FFDD6 E6D1
8FFDD7 E6D2
8FFDD8 E6D3
8FFDD9 E6D4
8FFDDA E6D5
8FFDDB E6D6
8FFDDC E6D7
8FFDDD E6D8
8FFDDE E6D9
8FFDDF E6DA
8FFDE0 E6DB
8FFDE1 E6DC
8FFDE2 E6DD
8FFDE3 E6DE
8FFDE4 E6DF
8FFDE5 E6E0
8FFDE6 E6E1
8FFDE7 E6E2
8FFDE8 E6E3
8FFDE9 E6E4
8FFDEA E6E5
8FFDEB E6E6
8FFDEC E6E7
8FFDED E6E8
8FFDEE E6E9
8FFDEF E6EA
8FFDF0 E6EB
8FFDF1 E6EC
8FFDF2 E6ED
8FFDF3 E6EE
8FFDF4 E6EF
8FFDF5 E6F0
8FFDF6 E6F1
8FFDF7 E6F2
8FFDF8 E6F3
8FFDF9 E6F4
8FFDFA E6F5
8FFDFB E6F6
8FFDFC E6F7
8FFDFD E6F8
8FFDFE E6F9
8FFEA1 E6FA
8FFEA2 E6FB
8FFEA3 E6FC
8FFEA4 E6FD
8FFEA5 E6FE
8FFEA6 E6FF
8FFEA7 E700
8FFEA8 E701
8FFEA9 E702
8FFEAA E703
8FFEAB E704
8FFEAC E705
8FFEAD E706
8FFEAE E707
8FFEAF E708
8FFEB0 E709
8FFEB1 E70A
8FFEB2 E70B
8FFEB3 E70C
8FFEB4 E70D
8FFEB5 E70E
8FFEB6 E70F
8FFEB7 E710
8FFEB8 E711
8FFEB9 E712
8FFEBA E713
8FFEBB E714
8FFEBC E715
8FFEBD E716
8FFEBE E717
8FFEBF E718
8FFEC0 E719
8FFEC1 E71A
8FFEC2 E71B
8FFEC3 E71C
8FFEC4 E71D
8FFEC5 E71E
8FFEC6 E71F
8FFEC7 E720
8FFEC8 E721
8FFEC9 E722
8FFECA E723
8FFECB E724
8FFECC E725
8FFECD E726
8FFECE E727
8FFECF E728
8FFED0 E729
8FFED1 E72A
8FFED2 E72B
8FFED3 E72C
8FFED4 E72D
8FFED5 E72E
8FFED6 E72F
8FFED7 E730
8FFED8 E731
8FFED9 E732
8FFEDA E733
8FFEDB E734
8FFEDC E735
8FFEDD E736
8FFEDE E737
8FFEDF E738
8FFEE0 E739
8FFEE1 E73A
8FFEE2 E73B
8FFEE3 E73C
8FFEE4 E73D
8FFEE5 E73E
8FFEE6 E73F
8FFEE7 E740
8FFEE8 E741
8FFEE9 E742
8FFEEA E743
8FFEEB E744
8FFEEC E745
8FFEED E746
8FFEEE E747
8FFEEF E748
8FFEF0 E749
8FFEF1 E74A
8FFEF2 E74B
8FFEF3 E74C
8FFEF4 E74D
8FFEF5 E74E
8FFEF6 E74F
8FFEF7 E750
8FFEF8 E751
8FFEF9 E752
8FFEFA E753
8FFEFB E754
8FFEFC E755
8FFEFD E756
8FFEFE E757
A1A1 3000
A1A2 3001
A1A3 3002
A1A4 FF0C
A1A5 FF0E
A1A6 30FB
A1A7 FF1A
A1A8 FF1B
A1A9 FF1F
A1AA FF01
A1AB 309B
A1AC 309C
A1AD 00B4
A1AE FF40
A1AF 00A8
A1B0 FF3E
A1B1 FFE3
A1B2 FF3F
A1B3 30FD
A1B4 30FE
A1B5 309D
A1B6 309E
A1B7 3003
A1B8 4EDD
A1B9 3005
A1BA 3006
A1BB 3007
A1BC 30FC
A1BD 2015
A1BE 2010
A1BF FF0F
A1C0 FF3C
A1C1 FF5E
A1C2 2225
A1C3 FF5C
A1C4 2026
A1C5 2025
A1C6 2018
A1C7 2019
A1C8 201C
A1C9 201D
A1CA FF08
A1CB FF09
A1CC 3014
A1CD 3015
A1CE FF3B
A1CF FF3D
A1D0 FF5B
A1D1 FF5D
A1D2 3008
A1D3 3009
A1D4 300A
A1D5 300B
A1D6 300C
A1D7 300D
A1D8 300E
A1D9 300F
A1DA 3010
A1DB 3011
A1DC FF0B
A1DD FF0D
A1DE 00B1
A1DF 00D7
A1E0 00F7
A1E1 FF1D
A1E2 2260
A1E3 FF1C
A1E4 FF1E
A1E5 2266
A1E6 2267
A1E7 221E
A1E8 2234
A1E9 2642
A1EA 2640
A1EB 00B0
A1EC 2032
A1ED 2033
A1EE 2103
A1EF FFE5
A1F0 FF04
A1F1 FFE0
A1F2 FFE1
A1F3 FF05
A1F4 FF03
A1F5 FF06
A1F6 FF0A
A1F7 FF20
A1F8 00A7
A1F9 2606
A1FA 2605
A1FB 25CB
A1FC 25CF
A1FD 25CE
A1FE 25C7
A2A1 25C6
A2A2 25A1
A2A3 25A0
A2A4 25B3
A2A5 25B2
A2A6 25BD
A2A7 25BC
A2A8 203B
A2A9 3012
A2AA 2192
A2AB 2190
A2AC 2191
A2AD 2193
A2AE 3013
A2BA 2208
A2BB 220B
A2BC 2286
A2BD 2287
A2BE 2282
A2BF 2283
A2C0 222A
A2C1 2229
A2CA 2227
A2CB 2228
A2CC FFE2
A2CD 21D2
A2CE 21D4
A2CF 2200
A2D0 2203
A2DC 2220
A2DD 22A5
A2DE 2312
A2DF 2202
A2E0 2207
A2E1 2261
A2E2 2252
A2E3 226A
A2E4 226B
A2E5 221A
A2E6 223D
A2E7 221D
A2E8 2235
A2E9 222B
A2EA 222C
A2F2 212B
A2F3 2030
A2F4 266F
A2F5 266D
A2F6 266A
A2F7 2020
A2F8 2021
A2F9 00B6
A2FE 25EF
A3B0 FF10
A3B1 FF11
A3B2 FF12
A3B3 FF13
A3B4 FF14
A3B5 FF15
A3B6 FF16
A3B7 FF17
A3B8 FF18
A3B9 FF19
A3C1 FF21
A3C2 FF22
A3C3 FF23
A3C4 FF24
A3C5 FF25
A3C6 FF26
A3C7 FF27
A3C8 FF28
A3C9 FF29
A3CA FF2A
A3CB FF2B
A3CC FF2C
A3CD FF2D
A3CE FF2E
A3CF FF2F
A3D0 FF30
A3D1 FF31
A3D2 FF32
A3D3 FF33
A3D4 FF34
A3D5 FF35
A3D6 FF36
A3D7 FF37
A3D8 FF38
A3D9 FF39
A3DA FF3A
A3E1 FF41
A3E2 FF42
A3E3 FF43
A3E4 FF44
A3E5 FF45
A3E6 FF46
A3E7 FF47
A3E8 FF48
A3E9 FF49
A3EA FF4A
A3EB FF4B
A3EC FF4C
A3ED FF4D
A3EE FF4E
A3EF FF4F
A3F0 FF50
A3F1 FF51
A3F2 FF52
A3F3 FF53
A3F4 FF54
A3F5 FF55
A3F6 FF56
A3F7 FF57
A3F8 FF58
A3F9 FF59
A3FA FF5A
A4A1 3041
A4A2 3042
A4A3 3043
A4A4 3044
A4A5 3045
A4A6 3046
A4A7 3047
A4A8 3048
A4A9 3049
A4AA 304A
A4AB 304B
A4AC 304C
A4AD 304D
A4AE 304E
A4AF 304F
A4B0 3050
A4B1 3051
A4B2 3052
A4B3 3053
A4B4 3054
A4B5 3055
A4B6 3056
A4B7 3057
A4B8 3058
A4B9 3059
A4BA 305A
A4BB 305B
A4BC 305C
A4BD 305D
A4BE 305E
A4BF 305F
A4C0 3060
A4C1 3061
A4C2 3062
A4C3 3063
A4C4 3064
A4C5 3065
A4C6 3066
A4C7 3067
A4C8 3068
A4C9 3069
A4CA 306A
A4CB 306B
A4CC 306C
A4CD 306D
A4CE 306E
A4CF 306F
A4D0 3070
A4D1 3071
A4D2 3072
A4D3 3073
A4D4 3074
A4D5 3075
A4D6 3076
A4D7 3077
A4D8 3078
A4D9 3079
A4DA 307A
A4DB 307B
A4DC 307C
A4DD 307D
A4DE 307E
A4DF 307F
A4E0 3080
A4E1 3081
A4E2 3082
A4E3 3083
A4E4 3084
A4E5 3085
A4E6 3086
A4E7 3087
A4E8 3088
A4E9 3089
A4EA 308A
A4EB 308B
A4EC 308C
A4ED 308D
A4EE 308E
A4EF 308F
A4F0 3090
A4F1 3091
A4F2 3092
A4F3 3093
A5A1 30A1
A5A2 30A2
A5A3 30A3
A5A4 30A4
A5A5 30A5
A5A6 30A6
A5A7 30A7
A5A8 30A8
A5A9 30A9
A5AA 30AA
A5AB 30AB
A5AC 30AC
A5AD 30AD
A5AE 30AE
A5AF 30AF
A5B0 30B0
A5B1 30B1
A5B2 30B2
A5B3 30B3
A5B4 30B4
A5B5 30B5
A5B6 30B6
A5B7 30B7
A5B8 30B8
A5B9 30B9
A5BA 30BA
A5BB 30BB
A5BC 30BC
A5BD 30BD
A5BE 30BE
A5BF 30BF
A5C0 30C0
A5C1 30C1
A5C2 30C2
A5C3 30C3
A5C4 30C4
A5C5 30C5
A5C6 30C6
A5C7 30C7
A5C8 30C8
A5C9 30C9
A5CA 30CA
A5CB 30CB
A5CC 30CC
A5CD 30CD
A5CE 30CE
A5CF 30CF
A5D0 30D0
A5D1 30D1
A5D2 30D2
A5D3 30D3
A5D4 30D4
A5D5 30D5
A5D6 30D6
A5D7 30D7
A5D8 30D8
A5D9 30D9
A5DA 30DA
A5DB 30DB
A5DC 30DC
A5DD 30DD
A5DE 30DE
A5DF 30DF
A5E0 30E0
A5E1 30E1
A5E2 30E2
A5E3 30E3
A5E4 30E4
A5E5 30E5
A5E6 30E6
A5E7 30E7
A5E8 30E8
A5E9 30E9
A5EA 30EA
A5EB 30EB
A5EC 30EC
A5ED 30ED
A5EE 30EE
A5EF 30EF
A5F0 30F0
A5F1 30F1
A5F2 30F2
A5F3 30F3
A5F4 30F4
A5F5 30F5
A5F6 30F6
A6A1 0391
A6A2 0392
A6A3 0393
A6A4 0394
A6A5 0395
A6A6 0396
A6A7 0397
A6A8 0398
A6A9 0399
A6AA 039A
A6AB 039B
A6AC 039C
A6AD 039D
A6AE 039E
A6AF 039F
A6B0 03A0
A6B1 03A1
A6B2 03A3
A6B3 03A4
A6B4 03A5
A6B5 03A6
A6B6 03A7
A6B7 03A8
A6B8 03A9
A6C1 03B1
A6C2 03B2
A6C3 03B3
A6C4 03B4
A6C5 03B5
A6C6 03B6
A6C7 03B7
A6C8 03B8
A6C9 03B9
A6CA 03BA
A6CB 03BB
A6CC 03BC
A6CD 03BD
A6CE 03BE
A6CF 03BF
A6D0 03C0
A6D1 03C1
A6D2 03C3
A6D3 03C4
A6D4 03C5
A6D5 03C6
A6D6 03C7
A6D7 03C8
A6D8 03C9
A7A1 0410
A7A2 0411
A7A3 0412
A7A4 0413
A7A5 0414
A7A6 0415
A7A7 0401
A7A8 0416
A7A9 0417
A7AA 0418
A7AB 0419
A7AC 041A
A7AD 041B
A7AE 041C
A7AF 041D
A7B0 041E
A7B1 041F
A7B2 0420
A7B3 0421
A7B4 0422
A7B5 0423
A7B6 0424
A7B7 0425
A7B8 0426
A7B9 0427
A7BA 0428
A7BB 0429
A7BC 042A
A7BD 042B
A7BE 042C
A7BF 042D
A7C0 042E
A7C1 042F
A7D1 0430
A7D2 0431
A7D3 0432
A7D4 0433
A7D5 0434
A7D6 0435
A7D7 0451
A7D8 0436
A7D9 0437
A7DA 0438
A7DB 0439
A7DC 043A
A7DD 043B
A7DE 043C
A7DF 043D
A7E0 043E
A7E1 043F
A7E2 0440
A7E3 0441
A7E4 0442
A7E5 0443
A7E6 0444
A7E7 0445
A7E8 0446
A7E9 0447
A7EA 0448
A7EB 0449
A7EC 044A
A7ED 044B
A7EE 044C
A7EF 044D
A7F0 044E
A7F1 044F
A8A1 2500
A8A2 2502
A8A3 250C
A8A4 2510
A8A5 2518
A8A6 2514
A8A7 251C
A8A8 252C
A8A9 2524
A8AA 2534
A8AB 253C
A8AC 2501
A8AD 2503
A8AE 250F
A8AF 2513
A8B0 251B
A8B1 2517
A8B2 2523
A8B3 2533
A8B4 252B
A8B5 253B
A8B6 254B
A8B7 2520
A8B8 252F
A8B9 2528
A8BA 2537
A8BB 253F
A8BC 251D
A8BD 2530
A8BE 2525
A8BF 2538
A8C0 2542
ADA1 2460
ADA2 2461
ADA3 2462
ADA4 2463
ADA5 2464
ADA6 2465
ADA7 2466
ADA8 2467
ADA9 2468
ADAA 2469
ADAB 246A
ADAC 246B
ADAD 246C
ADAE 246D
ADAF 246E
ADB0 246F
ADB1 2470
ADB2 2471
ADB3 2472
ADB4 2473
ADB5 2160
ADB6 2161
ADB7 2162
ADB8 2163
ADB9 2164
ADBA 2165
ADBB 2166
ADBC 2167
ADBD 2168
ADBE 2169
ADC0 3349
ADC1 3314
ADC2 3322
ADC3 334D
ADC4 3318
ADC5 3327
ADC6 3303
ADC7 3336
ADC8 3351
ADC9 3357
ADCA 330D
ADCB 3326
ADCC 3323
ADCD 332B
ADCE 334A
ADCF 333B
ADD0 339C
ADD1 339D
ADD2 339E
ADD3 338E
ADD4 338F
ADD5 33C4
ADD6 33A1
ADDF 337B
ADE0 301D
ADE1 301F
ADE2 2116
ADE3 33CD
ADE4 2121
ADE5 32A4
ADE6 32A5
ADE7 32A6
ADE8 32A7
ADE9 32A8
ADEA 3231
ADEB 3232
ADEC 3239
ADED 337E
ADEE 337D
ADEF 337C
ADF0 2252
ADF1 2261
ADF2 222B
ADF3 222E
ADF4 2211
ADF5 221A
ADF6 22A5
ADF7 2220
ADF8 221F
ADF9 22BF
ADFA 2235
ADFB 2229
ADFC 222A
B0A1 4E9C
B0A2 5516
B0A3 5A03
B0A4 963F
B0A5 54C0
B0A6 611B
B0A7 6328
B0A8 59F6
B0A9 9022
B0AA 8475
B0AB 831C
B0AC 7A50
B0AD 60AA
B0AE 63E1
B0AF 6E25
B0B0 65ED
B0B1 8466
B0B2 82A6
B0B3 9BF5
B0B4 6893
B0B5 5727
B0B6 65A1
B0B7 6271
B0B8 5B9B
B0B9 59D0
B0BA 867B
B0BB 98F4
B0BC 7D62
B0BD 7DBE
B0BE 9B8E
B0BF 6216
B0C0 7C9F
B0C1 88B7
B0C2 5B89
B0C3 5EB5
B0C4 6309
B0C5 6697
B0C6 6848
B0C7 95C7
B0C8 978D
B0C9 674F
B0CA 4EE5
B0CB 4F0A
B0CC 4F4D
B0CD 4F9D
B0CE 5049
B0CF 56F2
B0D0 5937
B0D1 59D4
B0D2 5A01
B0D3 5C09
B0D4 60DF
B0D5 610F
B0D6 6170
B0D7 6613
B0D8 6905
B0D9 70BA
B0DA 754F
B0DB 7570
B0DC 79FB
B0DD 7DAD
B0DE 7DEF
B0DF 80C3
B0E0 840E
B0E1 8863
B0E2 8B02
B0E3 9055
B0E4 907A
B0E5 533B
B0E6 4E95
B0E7 4EA5
B0E8 57DF
B0E9 80B2
B0EA 90C1
B0EB 78EF
B0EC 4E00
B0ED 58F1
B0EE 6EA2
B0EF 9038
B0F0 7A32
B0F1 8328
B0F2 828B
B0F3 9C2F
B0F4 5141
B0F5 5370
B0F6 54BD
B0F7 54E1
B0F8 56E0
B0F9 59FB
B0FA 5F15
B0FB 98F2
B0FC 6DEB
B0FD 80E4
B0FE 852D
B1A1 9662
B1A2 9670
B1A3 96A0
B1A4 97FB
B1A5 540B
B1A6 53F3
B1A7 5B87
B1A8 70CF
B1A9 7FBD
B1AA 8FC2
B1AB 96E8
B1AC 536F
B1AD 9D5C
B1AE 7ABA
B1AF 4E11
B1B0 7893
B1B1 81FC
B1B2 6E26
B1B3 5618
B1B4 5504
B1B5 6B1D
B1B6 851A
B1B7 9C3B
B1B8 59E5
B1B9 53A9
B1BA 6D66
B1BB 74DC
B1BC 958F
B1BD 5642
B1BE 4E91
B1BF 904B
B1C0 96F2
B1C1 834F
B1C2 990C
B1C3 53E1
B1C4 55B6
B1C5 5B30
B1C6 5F71
B1C7 6620
B1C8 66F3
B1C9 6804
B1CA 6C38
B1CB 6CF3
B1CC 6D29
B1CD 745B
B1CE 76C8
B1CF 7A4E
B1D0 9834
B1D1 82F1
B1D2 885B
B1D3 8A60
B1D4 92ED
B1D5 6DB2
B1D6 75AB
B1D7 76CA
B1D8 99C5
B1D9 60A6
B1DA 8B01
B1DB 8D8A
B1DC 95B2
B1DD 698E
B1DE 53AD
B1DF 5186
B1E0 5712
B1E1 5830
B1E2 5944
B1E3 5BB4
B1E4 5EF6
B1E5 6028
B1E6 63A9
B1E7 63F4
B1E8 6CBF
B1E9 6F14
B1EA 708E
B1EB 7114
B1EC 7159
B1ED 71D5
B1EE 733F
B1EF 7E01
B1F0 8276
B1F1 82D1
B1F2 8597
B1F3 9060
B1F4 925B
B1F5 9D1B
B1F6 5869
B1F7 65BC
B1F8 6C5A
B1F9 7525
B1FA 51F9
B1FB 592E
B1FC 5965
B1FD 5F80
B1FE 5FDC
B2A1 62BC
B2A2 65FA
B2A3 6A2A
B2A4 6B27
B2A5 6BB4
B2A6 738B
B2A7 7FC1
B2A8 8956
B2A9 9D2C
B2AA 9D0E
B2AB 9EC4
B2AC 5CA1
B2AD 6C96
B2AE 837B
B2AF 5104
B2B0 5C4B
B2B1 61B6
B2B2 81C6
B2B3 6876
B2B4 7261
B2B5 4E59
B2B6 4FFA
B2B7 5378
B2B8 6069
B2B9 6E29
B2BA 7A4F
B2BB 97F3
B2BC 4E0B
B2BD 5316
B2BE 4EEE
B2BF 4F55
B2C0 4F3D
B2C1 4FA1
B2C2 4F73
B2C3 52A0
B2C4 53EF
B2C5 5609
B2C6 590F
B2C7 5AC1
B2C8 5BB6
B2C9 5BE1
B2CA 79D1
B2CB 6687
B2CC 679C
B2CD 67B6
B2CE 6B4C
B2CF 6CB3
B2D0 706B
B2D1 73C2
B2D2 798D
B2D3 79BE
B2D4 7A3C
B2D5 7B87
B2D6 82B1
B2D7 82DB
B2D8 8304
B2D9 8377
B2DA 83EF
B2DB 83D3
B2DC 8766
B2DD 8AB2
B2DE 5629
B2DF 8CA8
B2E0 8FE6
B2E1 904E
B2E2 971E
B2E3 868A
B2E4 4FC4
B2E5 5CE8
B2E6 6211
B2E7 7259
B2E8 753B
B2E9 81E5
B2EA 82BD
B2EB 86FE
B2EC 8CC0
B2ED 96C5
B2EE 9913
B2EF 99D5
B2F0 4ECB
B2F1 4F1A
B2F2 89E3
B2F3 56DE
B2F4 584A
B2F5 58CA
B2F6 5EFB
B2F7 5FEB
B2F8 602A
B2F9 6094
B2FA 6062
B2FB 61D0
B2FC 6212
B2FD 62D0
B2FE 6539
B3A1 9B41
B3A2 6666
B3A3 68B0
B3A4 6D77
B3A5 7070
B3A6 754C
B3A7 7686
B3A8 7D75
B3A9 82A5
B3AA 87F9
B3AB 958B
B3AC 968E
B3AD 8C9D
B3AE 51F1
B3AF 52BE
B3B0 5916
B3B1 54B3
B3B2 5BB3
B3B3 5D16
B3B4 6168
B3B5 6982
B3B6 6DAF
B3B7 788D
B3B8 84CB
B3B9 8857
B3BA 8A72
B3BB 93A7
B3BC 9AB8
B3BD 6D6C
B3BE 99A8
B3BF 86D9
B3C0 57A3
B3C1 67FF
B3C2 86CE
B3C3 920E
B3C4 5283
B3C5 5687
B3C6 5404
B3C7 5ED3
B3C8 62E1
B3C9 64B9
B3CA 683C
B3CB 6838
B3CC 6BBB
B3CD 7372
B3CE 78BA
B3CF 7A6B
B3D0 899A
B3D1 89D2
B3D2 8D6B
B3D3 8F03
B3D4 90ED
B3D5 95A3
B3D6 9694
B3D7 9769
B3D8 5B66
B3D9 5CB3
B3DA 697D
B3DB 984D
B3DC 984E
B3DD 639B
B3DE 7B20
B3DF 6A2B
B3E0 6A7F
B3E1 68B6
B3E2 9C0D
B3E3 6F5F
B3E4 5272
B3E5 559D
B3E6 6070
B3E7 62EC
B3E8 6D3B
B3E9 6E07
B3EA 6ED1
B3EB 845B
B3EC 8910
B3ED 8F44
B3EE 4E14
B3EF 9C39
B3F0 53F6
B3F1 691B
B3F2 6A3A
B3F3 9784
B3F4 682A
B3F5 515C
B3F6 7AC3
B3F7 84B2
B3F8 91DC
B3F9 938C
B3FA 565B
B3FB 9D28
B3FC 6822
B3FD 8305
B3FE 8431
B4A1 7CA5
B4A2 5208
B4A3 82C5
B4A4 74E6
B4A5 4E7E
B4A6 4F83
B4A7 51A0
B4A8 5BD2
B4A9 520A
B4AA 52D8
B4AB 52E7
B4AC 5DFB
B4AD 559A
B4AE 582A
B4AF 59E6
B4B0 5B8C
B4B1 5B98
B4B2 5BDB
B4B3 5E72
B4B4 5E79
B4B5 60A3
B4B6 611F
B4B7 6163
B4B8 61BE
B4B9 63DB
B4BA 6562
B4BB 67D1
B4BC 6853
B4BD 68FA
B4BE 6B3E
B4BF 6B53
B4C0 6C57
B4C1 6F22
B4C2 6F97
B4C3 6F45
B4C4 74B0
B4C5 7518
B4C6 76E3
B4C7 770B
B4C8 7AFF
B4C9 7BA1
B4CA 7C21
B4CB 7DE9
B4CC 7F36
B4CD 7FF0
B4CE 809D
B4CF 8266
B4D0 839E
B4D1 89B3
B4D2 8ACC
B4D3 8CAB
B4D4 9084
B4D5 9451
B4D6 9593
B4D7 9591
B4D8 95A2
B4D9 9665
B4DA 97D3
B4DB 9928
B4DC 8218
B4DD 4E38
B4DE 542B
B4DF 5CB8
B4E0 5DCC
B4E1 73A9
B4E2 764C
B4E3 773C
B4E4 5CA9
B4E5 7FEB
B4E6 8D0B
B4E7 96C1
B4E8 9811
B4E9 9854
B4EA 9858
B4EB 4F01
B4EC 4F0E
B4ED 5371
B4EE 559C
B4EF 5668
B4F0 57FA
B4F1 5947
B4F2 5B09
B4F3 5BC4
B4F4 5C90
B4F5 5E0C
B4F6 5E7E
B4F7 5FCC
B4F8 63EE
B4F9 673A
B4FA 65D7
B4FB 65E2
B4FC 671F
B4FD 68CB
B4FE 68C4
B5A1 6A5F
B5A2 5E30
B5A3 6BC5
B5A4 6C17
B5A5 6C7D
B5A6 757F
B5A7 7948
B5A8 5B63
B5A9 7A00
B5AA 7D00
B5AB 5FBD
B5AC 898F
B5AD 8A18
B5AE 8CB4
B5AF 8D77
B5B0 8ECC
B5B1 8F1D
B5B2 98E2
B5B3 9A0E
B5B4 9B3C
B5B5 4E80
B5B6 507D
B5B7 5100
B5B8 5993
B5B9 5B9C
B5BA 622F
B5BB 6280
B5BC 64EC
B5BD 6B3A
B5BE 72A0
B5BF 7591
B5C0 7947
B5C1 7FA9
B5C2 87FB
B5C3 8ABC
B5C4 8B70
B5C5 63AC
B5C6 83CA
B5C7 97A0
B5C8 5409
B5C9 5403
B5CA 55AB
B5CB 6854
B5CC 6A58
B5CD 8A70
B5CE 7827
B5CF 6775
B5D0 9ECD
B5D1 5374
B5D2 5BA2
B5D3 811A
B5D4 8650
B5D5 9006
B5D6 4E18
B5D7 4E45
B5D8 4EC7
B5D9 4F11
B5DA 53CA
B5DB 5438
B5DC 5BAE
B5DD 5F13
B5DE 6025
B5DF 6551
B5E0 673D
B5E1 6C42
B5E2 6C72
B5E3 6CE3
B5E4 7078
B5E5 7403
B5E6 7A76
B5E7 7AAE
B5E8 7B08
B5E9 7D1A
B5EA 7CFE
B5EB 7D66
B5EC 65E7
B5ED 725B
B5EE 53BB
B5EF 5C45
B5F0 5DE8
B5F1 62D2
B5F2 62E0
B5F3 6319
B5F4 6E20
B5F5 865A
B5F6 8A31
B5F7 8DDD
B5F8 92F8
B5F9 6F01
B5FA 79A6
B5FB 9B5A
B5FC 4EA8
B5FD 4EAB
B5FE 4EAC
B6A1 4F9B
B6A2 4FA0
B6A3 50D1
B6A4 5147
B6A5 7AF6
B6A6 5171
B6A7 51F6
B6A8 5354
B6A9 5321
B6AA 537F
B6AB 53EB
B6AC 55AC
B6AD 5883
B6AE 5CE1
B6AF 5F37
B6B0 5F4A
B6B1 602F
B6B2 6050
B6B3 606D
B6B4 631F
B6B5 6559
B6B6 6A4B
B6B7 6CC1
B6B8 72C2
B6B9 72ED
B6BA 77EF
B6BB 80F8
B6BC 8105
B6BD 8208
B6BE 854E
B6BF 90F7
B6C0 93E1
B6C1 97FF
B6C2 9957
B6C3 9A5A
B6C4 4EF0
B6C5 51DD
B6C6 5C2D
B6C7 6681
B6C8 696D
B6C9 5C40
B6CA 66F2
B6CB 6975
B6CC 7389
B6CD 6850
B6CE 7C81
B6CF 50C5
B6D0 52E4
B6D1 5747
B6D2 5DFE
B6D3 9326
B6D4 65A4
B6D5 6B23
B6D6 6B3D
B6D7 7434
B6D8 7981
B6D9 79BD
B6DA 7B4B
B6DB 7DCA
B6DC 82B9
B6DD 83CC
B6DE 887F
B6DF 895F
B6E0 8B39
B6E1 8FD1
B6E2 91D1
B6E3 541F
B6E4 9280
B6E5 4E5D
B6E6 5036
B6E7 53E5
B6E8 533A
B6E9 72D7
B6EA 7396
B6EB 77E9
B6EC 82E6
B6ED 8EAF
B6EE 99C6
B6EF 99C8
B6F0 99D2
B6F1 5177
B6F2 611A
B6F3 865E
B6F4 55B0
B6F5 7A7A
B6F6 5076
B6F7 5BD3
B6F8 9047
B6F9 9685
B6FA 4E32
B6FB 6ADB
B6FC 91E7
B6FD 5C51
B6FE 5C48
B7A1 6398
B7A2 7A9F
B7A3 6C93
B7A4 9774
B7A5 8F61
B7A6 7AAA
B7A7 718A
B7A8 9688
B7A9 7C82
B7AA 6817
B7AB 7E70
B7AC 6851
B7AD 936C
B7AE 52F2
B7AF 541B
B7B0 85AB
B7B1 8A13
B7B2 7FA4
B7B3 8ECD
B7B4 90E1
B7B5 5366
B7B6 8888
B7B7 7941
B7B8 4FC2
B7B9 50BE
B7BA 5211
B7BB 5144
B7BC 5553
B7BD 572D
B7BE 73EA
B7BF 578B
B7C0 5951
B7C1 5F62
B7C2 5F84
B7C3 6075
B7C4 6176
B7C5 6167
B7C6 61A9
B7C7 63B2
B7C8 643A
B7C9 656C
B7CA 666F
B7CB 6842
B7CC 6E13
B7CD 7566
B7CE 7A3D
B7CF 7CFB
B7D0 7D4C
B7D1 7D99
B7D2 7E4B
B7D3 7F6B
B7D4 830E
B7D5 834A
B7D6 86CD
B7D7 8A08
B7D8 8A63
B7D9 8B66
B7DA 8EFD
B7DB 981A
B7DC 9D8F
B7DD 82B8
B7DE 8FCE
B7DF 9BE8
B7E0 5287
B7E1 621F
B7E2 6483
B7E3 6FC0
B7E4 9699
B7E5 6841
B7E6 5091
B7E7 6B20
B7E8 6C7A
B7E9 6F54
B7EA 7A74
B7EB 7D50
B7EC 8840
B7ED 8A23
B7EE 6708
B7EF 4EF6
B7F0 5039
B7F1 5026
B7F2 5065
B7F3 517C
B7F4 5238
B7F5 5263
B7F6 55A7
B7F7 570F
B7F8 5805
B7F9 5ACC
B7FA 5EFA
B7FB 61B2
B7FC 61F8
B7FD 62F3
B7FE 6372
B8A1 691C
B8A2 6A29
B8A3 727D
B8A4 72AC
B8A5 732E
B8A6 7814
B8A7 786F
B8A8 7D79
B8A9 770C
B8AA 80A9
B8AB 898B
B8AC 8B19
B8AD 8CE2
B8AE 8ED2
B8AF 9063
B8B0 9375
B8B1 967A
B8B2 9855
B8B3 9A13
B8B4 9E78
B8B5 5143
B8B6 539F
B8B7 53B3
B8B8 5E7B
B8B9 5F26
B8BA 6E1B
B8BB 6E90
B8BC 7384
B8BD 73FE
B8BE 7D43
B8BF 8237
B8C0 8A00
B8C1 8AFA
B8C2 9650
B8C3 4E4E
B8C4 500B
B8C5 53E4
B8C6 547C
B8C7 56FA
B8C8 59D1
B8C9 5B64
B8CA 5DF1
B8CB 5EAB
B8CC 5F27
B8CD 6238
B8CE 6545
B8CF 67AF
B8D0 6E56
B8D1 72D0
B8D2 7CCA
B8D3 88B4
B8D4 80A1
B8D5 80E1
B8D6 83F0
B8D7 864E
B8D8 8A87
B8D9 8DE8
B8DA 9237
B8DB 96C7
B8DC 9867
B8DD 9F13
B8DE 4E94
B8DF 4E92
B8E0 4F0D
B8E1 5348
B8E2 5449
B8E3 543E
B8E4 5A2F
B8E5 5F8C
B8E6 5FA1
B8E7 609F
B8E8 68A7
B8E9 6A8E
B8EA 745A
B8EB 7881
B8EC 8A9E
B8ED 8AA4
B8EE 8B77
B8EF 9190
B8F0 4E5E
B8F1 9BC9
B8F2 4EA4
B8F3 4F7C
B8F4 4FAF
B8F5 5019
B8F6 5016
B8F7 5149
B8F8 516C
B8F9 529F
B8FA 52B9
B8FB 52FE
B8FC 539A
B8FD 53E3
B8FE 5411
B9A1 540E
B9A2 5589
B9A3 5751
B9A4 57A2
B9A5 597D
B9A6 5B54
B9A7 5B5D
B9A8 5B8F
B9A9 5DE5
B9AA 5DE7
B9AB 5DF7
B9AC 5E78
B9AD 5E83
B9AE 5E9A
B9AF 5EB7
B9B0 5F18
B9B1 6052
B9B2 614C
B9B3 6297
B9B4 62D8
B9B5 63A7
B9B6 653B
B9B7 6602
B9B8 6643
B9B9 66F4
B9BA 676D
B9BB 6821
B9BC 6897
B9BD 69CB
B9BE 6C5F
B9BF 6D2A
B9C0 6D69
B9C1 6E2F
B9C2 6E9D
B9C3 7532
B9C4 7687
B9C5 786C
B9C6 7A3F
B9C7 7CE0
B9C8 7D05
B9C9 7D18
B9CA 7D5E
B9CB 7DB1
B9CC 8015
B9CD 8003
B9CE 80AF
B9CF 80B1
B9D0 8154
B9D1 818F
B9D2 822A
B9D3 8352
B9D4 884C
B9D5 8861
B9D6 8B1B
B9D7 8CA2
B9D8 8CFC
B9D9 90CA
B9DA 9175
B9DB 9271
B9DC 783F
B9DD 92FC
B9DE 95A4
B9DF 964D
B9E0 9805
B9E1 9999
B9E2 9AD8
B9E3 9D3B
B9E4 525B
B9E5 52AB
B9E6 53F7
B9E7 5408
B9E8 58D5
B9E9 62F7
B9EA 6FE0
B9EB 8C6A
B9EC 8F5F
B9ED 9EB9
B9EE 514B
B9EF 523B
B9F0 544A
B9F1 56FD
B9F2 7A40
B9F3 9177
B9F4 9D60
B9F5 9ED2
B9F6 7344
B9F7 6F09
B9F8 8170
B9F9 7511
B9FA 5FFD
B9FB 60DA
B9FC 9AA8
B9FD 72DB
B9FE 8FBC
BAA1 6B64
BAA2 9803
BAA3 4ECA
BAA4 56F0
BAA5 5764
BAA6 58BE
BAA7 5A5A
BAA8 6068
BAA9 61C7
BAAA 660F
BAAB 6606
BAAC 6839
BAAD 68B1
BAAE 6DF7
BAAF 75D5
BAB0 7D3A
BAB1 826E
BAB2 9B42
BAB3 4E9B
BAB4 4F50
BAB5 53C9
BAB6 5506
BAB7 5D6F
BAB8 5DE6
BAB9 5DEE
BABA 67FB
BABB 6C99
BABC 7473
BABD 7802
BABE 8A50
BABF 9396
BAC0 88DF
BAC1 5750
BAC2 5EA7
BAC3 632B
BAC4 50B5
BAC5 50AC
BAC6 518D
BAC7 6700
BAC8 54C9
BAC9 585E
BACA 59BB
BACB 5BB0
BACC 5F69
BACD 624D
BACE 63A1
BACF 683D
BAD0 6B73
BAD1 6E08
BAD2 707D
BAD3 91C7
BAD4 7280
BAD5 7815
BAD6 7826
BAD7 796D
BAD8 658E
BAD9 7D30
BADA 83DC
BADB 88C1
BADC 8F09
BADD 969B
BADE 5264
BADF 5728
BAE0 6750
BAE1 7F6A
BAE2 8CA1
BAE3 51B4
BAE4 5742
BAE5 962A
BAE6 583A
BAE7 698A
BAE8 80B4
BAE9 54B2
BAEA 5D0E
BAEB 57FC
BAEC 7895
BAED 9DFA
BAEE 4F5C
BAEF 524A
BAF0 548B
BAF1 643E
BAF2 6628
BAF3 6714
BAF4 67F5
BAF5 7A84
BAF6 7B56
BAF7 7D22
BAF8 932F
BAF9 685C
BAFA 9BAD
BAFB 7B39
BAFC 5319
BAFD 518A
BAFE 5237
BBA1 5BDF
BBA2 62F6
BBA3 64AE
BBA4 64E6
BBA5 672D
BBA6 6BBA
BBA7 85A9
BBA8 96D1
BBA9 7690
BBAA 9BD6
BBAB 634C
BBAC 9306
BBAD 9BAB
BBAE 76BF
BBAF 6652
BBB0 4E09
BBB1 5098
BBB2 53C2
BBB3 5C71
BBB4 60E8
BBB5 6492
BBB6 6563
BBB7 685F
BBB8 71E6
BBB9 73CA
BBBA 7523
BBBB 7B97
BBBC 7E82
BBBD 8695
BBBE 8B83
BBBF 8CDB
BBC0 9178
BBC1 9910
BBC2 65AC
BBC3 66AB
BBC4 6B8B
BBC5 4ED5
BBC6 4ED4
BBC7 4F3A
BBC8 4F7F
BBC9 523A
BBCA 53F8
BBCB 53F2
BBCC 55E3
BBCD 56DB
BBCE 58EB
BBCF 59CB
BBD0 59C9
BBD1 59FF
BBD2 5B50
BBD3 5C4D
BBD4 5E02
BBD5 5E2B
BBD6 5FD7
BBD7 601D
BBD8 6307
BBD9 652F
BBDA 5B5C
BBDB 65AF
BBDC 65BD
BBDD 65E8
BBDE 679D
BBDF 6B62
BBE0 6B7B
BBE1 6C0F
BBE2 7345
BBE3 7949
BBE4 79C1
BBE5 7CF8
BBE6 7D19
BBE7 7D2B
BBE8 80A2
BBE9 8102
BBEA 81F3
BBEB 8996
BBEC 8A5E
BBED 8A69
BBEE 8A66
BBEF 8A8C
BBF0 8AEE
BBF1 8CC7
BBF2 8CDC
BBF3 96CC
BBF4 98FC
BBF5 6B6F
BBF6 4E8B
BBF7 4F3C
BBF8 4F8D
BBF9 5150
BBFA 5B57
BBFB 5BFA
BBFC 6148
BBFD 6301
BBFE 6642
BCA1 6B21
BCA2 6ECB
BCA3 6CBB
BCA4 723E
BCA5 74BD
BCA6 75D4
BCA7 78C1
BCA8 793A
BCA9 800C
BCAA 8033
BCAB 81EA
BCAC 8494
BCAD 8F9E
BCAE 6C50
BCAF 9E7F
BCB0 5F0F
BCB1 8B58
BCB2 9D2B
BCB3 7AFA
BCB4 8EF8
BCB5 5B8D
BCB6 96EB
BCB7 4E03
BCB8 53F1
BCB9 57F7
BCBA 5931
BCBB 5AC9
BCBC 5BA4
BCBD 6089
BCBE 6E7F
BCBF 6F06
BCC0 75BE
BCC1 8CEA
BCC2 5B9F
BCC3 8500
BCC4 7BE0
BCC5 5072
BCC6 67F4
BCC7 829D
BCC8 5C61
BCC9 854A
BCCA 7E1E
BCCB 820E
BCCC 5199
BCCD 5C04
BCCE 6368
BCCF 8D66
BCD0 659C
BCD1 716E
BCD2 793E
BCD3 7D17
BCD4 8005
BCD5 8B1D
BCD6 8ECA
BCD7 906E
BCD8 86C7
BCD9 90AA
BCDA 501F
BCDB 52FA
BCDC 5C3A
BCDD 6753
BCDE 707C
BCDF 7235
BCE0 914C
BCE1 91C8
BCE2 932B
BCE3 82E5
BCE4 5BC2
BCE5 5F31
BCE6 60F9
BCE7 4E3B
BCE8 53D6
BCE9 5B88
BCEA 624B
BCEB 6731
BCEC 6B8A
BCED 72E9
BCEE 73E0
BCEF 7A2E
BCF0 816B
BCF1 8DA3
BCF2 9152
BCF3 9996
BCF4 5112
BCF5 53D7
BCF6 546A
BCF7 5BFF
BCF8 6388
BCF9 6A39
BCFA 7DAC
BCFB 9700
BCFC 56DA
BCFD 53CE
BCFE 5468
BDA1 5B97
BDA2 5C31
BDA3 5DDE
BDA4 4FEE
BDA5 6101
BDA6 62FE
BDA7 6D32
BDA8 79C0
BDA9 79CB
BDAA 7D42
BDAB 7E4D
BDAC 7FD2
BDAD 81ED
BDAE 821F
BDAF 8490
BDB0 8846
BDB1 8972
BDB2 8B90
BDB3 8E74
BDB4 8F2F
BDB5 9031
BDB6 914B
BDB7 916C
BDB8 96C6
BDB9 919C
BDBA 4EC0
BDBB 4F4F
BDBC 5145
BDBD 5341
BDBE 5F93
BDBF 620E
BDC0 67D4
BDC1 6C41
BDC2 6E0B
BDC3 7363
BDC4 7E26
BDC5 91CD
BDC6 9283
BDC7 53D4
BDC8 5919
BDC9 5BBF
BDCA 6DD1
BDCB 795D
BDCC 7E2E
BDCD 7C9B
BDCE 587E
BDCF 719F
BDD0 51FA
BDD1 8853
BDD2 8FF0
BDD3 4FCA
BDD4 5CFB
BDD5 6625
BDD6 77AC
BDD7 7AE3
BDD8 821C
BDD9 99FF
BDDA 51C6
BDDB 5FAA
BDDC 65EC
BDDD 696F
BDDE 6B89
BDDF 6DF3
BDE0 6E96
BDE1 6F64
BDE2 76FE
BDE3 7D14
BDE4 5DE1
BDE5 9075
BDE6 9187
BDE7 9806
BDE8 51E6
BDE9 521D
BDEA 6240
BDEB 6691
BDEC 66D9
BDED 6E1A
BDEE 5EB6
BDEF 7DD2
BDF0 7F72
BDF1 66F8
BDF2 85AF
BDF3 85F7
BDF4 8AF8
BDF5 52A9
BDF6 53D9
BDF7 5973
BDF8 5E8F
BDF9 5F90
BDFA 6055
BDFB 92E4
BDFC 9664
BDFD 50B7
BDFE 511F
BEA1 52DD
BEA2 5320
BEA3 5347
BEA4 53EC
BEA5 54E8
BEA6 5546
BEA7 5531
BEA8 5617
BEA9 5968
BEAA 59BE
BEAB 5A3C
BEAC 5BB5
BEAD 5C06
BEAE 5C0F
BEAF 5C11
BEB0 5C1A
BEB1 5E84
BEB2 5E8A
BEB3 5EE0
BEB4 5F70
BEB5 627F
BEB6 6284
BEB7 62DB
BEB8 638C
BEB9 6377
BEBA 6607
BEBB 660C
BEBC 662D
BEBD 6676
BEBE 677E
BEBF 68A2
BEC0 6A1F
BEC1 6A35
BEC2 6CBC
BEC3 6D88
BEC4 6E09
BEC5 6E58
BEC6 713C
BEC7 7126
BEC8 7167
BEC9 75C7
BECA 7701
BECB 785D
BECC 7901
BECD 7965
BECE 79F0
BECF 7AE0
BED0 7B11
BED1 7CA7
BED2 7D39
BED3 8096
BED4 83D6
BED5 848B
BED6 8549
BED7 885D
BED8 88F3
BED9 8A1F
BEDA 8A3C
BEDB 8A54
BEDC 8A73
BEDD 8C61
BEDE 8CDE
BEDF 91A4
BEE0 9266
BEE1 937E
BEE2 9418
BEE3 969C
BEE4 9798
BEE5 4E0A
BEE6 4E08
BEE7 4E1E
BEE8 4E57
BEE9 5197
BEEA 5270
BEEB 57CE
BEEC 5834
BEED 58CC
BEEE 5B22
BEEF 5E38
BEF0 60C5
BEF1 64FE
BEF2 6761
BEF3 6756
BEF4 6D44
BEF5 72B6
BEF6 7573
BEF7 7A63
BEF8 84B8
BEF9 8B72
BEFA 91B8
BEFB 9320
BEFC 5631
BEFD 57F4
BEFE 98FE
BFA1 62ED
BFA2 690D
BFA3 6B96
BFA4 71ED
BFA5 7E54
BFA6 8077
BFA7 8272
BFA8 89E6
BFA9 98DF
BFAA 8755
BFAB 8FB1
BFAC 5C3B
BFAD 4F38
BFAE 4FE1
BFAF 4FB5
BFB0 5507
BFB1 5A20
BFB2 5BDD
BFB3 5BE9
BFB4 5FC3
BFB5 614E
BFB6 632F
BFB7 65B0
BFB8 664B
BFB9 68EE
BFBA 699B
BFBB 6D78
BFBC 6DF1
BFBD 7533
BFBE 75B9
BFBF 771F
BFC0 795E
BFC1 79E6
BFC2 7D33
BFC3 81E3
BFC4 82AF
BFC5 85AA
BFC6 89AA
BFC7 8A3A
BFC8 8EAB
BFC9 8F9B
BFCA 9032
BFCB 91DD
BFCC 9707
BFCD 4EBA
BFCE 4EC1
BFCF 5203
BFD0 5875
BFD1 58EC
BFD2 5C0B
BFD3 751A
BFD4 5C3D
BFD5 814E
BFD6 8A0A
BFD7 8FC5
BFD8 9663
BFD9 976D
BFDA 7B25
BFDB 8ACF
BFDC 9808
BFDD 9162
BFDE 56F3
BFDF 53A8
BFE0 9017
BFE1 5439
BFE2 5782
BFE3 5E25
BFE4 63A8
BFE5 6C34
BFE6 708A
BFE7 7761
BFE8 7C8B
BFE9 7FE0
BFEA 8870
BFEB 9042
BFEC 9154
BFED 9310
BFEE 9318
BFEF 968F
BFF0 745E
BFF1 9AC4
BFF2 5D07
BFF3 5D69
BFF4 6570
BFF5 67A2
BFF6 8DA8
BFF7 96DB
BFF8 636E
BFF9 6749
BFFA 6919
BFFB 83C5
BFFC 9817
BFFD 96C0
BFFE 88FE
C0A1 6F84
C0A2 647A
C0A3 5BF8
C0A4 4E16
C0A5 702C
C0A6 755D
C0A7 662F
C0A8 51C4
C0A9 5236
C0AA 52E2
C0AB 59D3
C0AC 5F81
C0AD 6027
C0AE 6210
C0AF 653F
C0B0 6574
C0B1 661F
C0B2 6674
C0B3 68F2
C0B4 6816
C0B5 6B63
C0B6 6E05
C0B7 7272
C0B8 751F
C0B9 76DB
C0BA 7CBE
C0BB 8056
C0BC 58F0
C0BD 88FD
C0BE 897F
C0BF 8AA0
C0C0 8A93
C0C1 8ACB
C0C2 901D
C0C3 9192
C0C4 9752
C0C5 9759
C0C6 6589
C0C7 7A0E
C0C8 8106
C0C9 96BB
C0CA 5E2D
C0CB 60DC
C0CC 621A
C0CD 65A5
C0CE 6614
C0CF 6790
C0D0 77F3
C0D1 7A4D
C0D2 7C4D
C0D3 7E3E
C0D4 810A
C0D5 8CAC
C0D6 8D64
C0D7 8DE1
C0D8 8E5F
C0D9 78A9
C0DA 5207
C0DB 62D9
C0DC 63A5
C0DD 6442
C0DE 6298
C0DF 8A2D
C0E0 7A83
C0E1 7BC0
C0E2 8AAC
C0E3 96EA
C0E4 7D76
C0E5 820C
C0E6 8749
C0E7 4ED9
C0E8 5148
C0E9 5343
C0EA 5360
C0EB 5BA3
C0EC 5C02
C0ED 5C16
C0EE 5DDD
C0EF 6226
C0F0 6247
C0F1 64B0
C0F2 6813
C0F3 6834
C0F4 6CC9
C0F5 6D45
C0F6 6D17
C0F7 67D3
C0F8 6F5C
C0F9 714E
C0FA 717D
C0FB 65CB
C0FC 7A7F
C0FD 7BAD
C0FE 7DDA
C1A1 7E4A
C1A2 7FA8
C1A3 817A
C1A4 821B
C1A5 8239
C1A6 85A6
C1A7 8A6E
C1A8 8CCE
C1A9 8DF5
C1AA 9078
C1AB 9077
C1AC 92AD
C1AD 9291
C1AE 9583
C1AF 9BAE
C1B0 524D
C1B1 5584
C1B2 6F38
C1B3 7136
C1B4 5168
C1B5 7985
C1B6 7E55
C1B7 81B3
C1B8 7CCE
C1B9 564C
C1BA 5851
C1BB 5CA8
C1BC 63AA
C1BD 66FE
C1BE 66FD
C1BF 695A
C1C0 72D9
C1C1 758F
C1C2 758E
C1C3 790E
C1C4 7956
C1C5 79DF
C1C6 7C97
C1C7 7D20
C1C8 7D44
C1C9 8607
C1CA 8A34
C1CB 963B
C1CC 9061
C1CD 9F20
C1CE 50E7
C1CF 5275
C1D0 53CC
C1D1 53E2
C1D2 5009
C1D3 55AA
C1D4 58EE
C1D5 594F
C1D6 723D
C1D7 5B8B
C1D8 5C64
C1D9 531D
C1DA 60E3
C1DB 60F3
C1DC 635C
C1DD 6383
C1DE 633F
C1DF 63BB
C1E0 64CD
C1E1 65E9
C1E2 66F9
C1E3 5DE3
C1E4 69CD
C1E5 69FD
C1E6 6F15
C1E7 71E5
C1E8 4E89
C1E9 75E9
C1EA 76F8
C1EB 7A93
C1EC 7CDF
C1ED 7DCF
C1EE 7D9C
C1EF 8061
C1F0 8349
C1F1 8358
C1F2 846C
C1F3 84BC
C1F4 85FB
C1F5 88C5
C1F6 8D70
C1F7 9001
C1F8 906D
C1F9 9397
C1FA 971C
C1FB 9A12
C1FC 50CF
C1FD 5897
C1FE 618E
C2A1 81D3
C2A2 8535
C2A3 8D08
C2A4 9020
C2A5 4FC3
C2A6 5074
C2A7 5247
C2A8 5373
C2A9 606F
C2AA 6349
C2AB 675F
C2AC 6E2C
C2AD 8DB3
C2AE 901F
C2AF 4FD7
C2B0 5C5E
C2B1 8CCA
C2B2 65CF
C2B3 7D9A
C2B4 5352
C2B5 8896
C2B6 5176
C2B7 63C3
C2B8 5B58
C2B9 5B6B
C2BA 5C0A
C2BB 640D
C2BC 6751
C2BD 905C
C2BE 4ED6
C2BF 591A
C2C0 592A
C2C1 6C70
C2C2 8A51
C2C3 553E
C2C4 5815
C2C5 59A5
C2C6 60F0
C2C7 6253
C2C8 67C1
C2C9 8235
C2CA 6955
C2CB 9640
C2CC 99C4
C2CD 9A28
C2CE 4F53
C2CF 5806
C2D0 5BFE
C2D1 8010
C2D2 5CB1
C2D3 5E2F
C2D4 5F85
C2D5 6020
C2D6 614B
C2D7 6234
C2D8 66FF
C2D9 6CF0
C2DA 6EDE
C2DB 80CE
C2DC 817F
C2DD 82D4
C2DE 888B
C2DF 8CB8
C2E0 9000
C2E1 902E
C2E2 968A
C2E3 9EDB
C2E4 9BDB
C2E5 4EE3
C2E6 53F0
C2E7 5927
C2E8 7B2C
C2E9 918D
C2EA 984C
C2EB 9DF9
C2EC 6EDD
C2ED 7027
C2EE 5353
C2EF 5544
C2F0 5B85
C2F1 6258
C2F2 629E
C2F3 62D3
C2F4 6CA2
C2F5 6FEF
C2F6 7422
C2F7 8A17
C2F8 9438
C2F9 6FC1
C2FA 8AFE
C2FB 8338
C2FC 51E7
C2FD 86F8
C2FE 53EA
C3A1 53E9
C3A2 4F46
C3A3 9054
C3A4 8FB0
C3A5 596A
C3A6 8131
C3A7 5DFD
C3A8 7AEA
C3A9 8FBF
C3AA 68DA
C3AB 8C37
C3AC 72F8
C3AD 9C48
C3AE 6A3D
C3AF 8AB0
C3B0 4E39
C3B1 5358
C3B2 5606
C3B3 5766
C3B4 62C5
C3B5 63A2
C3B6 65E6
C3B7 6B4E
C3B8 6DE1
C3B9 6E5B
C3BA 70AD
C3BB 77ED
C3BC 7AEF
C3BD 7BAA
C3BE 7DBB
C3BF 803D
C3C0 80C6
C3C1 86CB
C3C2 8A95
C3C3 935B
C3C4 56E3
C3C5 58C7
C3C6 5F3E
C3C7 65AD
C3C8 6696
C3C9 6A80
C3CA 6BB5
C3CB 7537
C3CC 8AC7
C3CD 5024
C3CE 77E5
C3CF 5730
C3D0 5F1B
C3D1 6065
C3D2 667A
C3D3 6C60
C3D4 75F4
C3D5 7A1A
C3D6 7F6E
C3D7 81F4
C3D8 8718
C3D9 9045
C3DA 99B3
C3DB 7BC9
C3DC 755C
C3DD 7AF9
C3DE 7B51
C3DF 84C4
C3E0 9010
C3E1 79E9
C3E2 7A92
C3E3 8336
C3E4 5AE1
C3E5 7740
C3E6 4E2D
C3E7 4EF2
C3E8 5B99
C3E9 5FE0
C3EA 62BD
C3EB 663C
C3EC 67F1
C3ED 6CE8
C3EE 866B
C3EF 8877
C3F0 8A3B
C3F1 914E
C3F2 92F3
C3F3 99D0
C3F4 6A17
C3F5 7026
C3F6 732A
C3F7 82E7
C3F8 8457
C3F9 8CAF
C3FA 4E01
C3FB 5146
C3FC 51CB
C3FD 558B
C3FE 5BF5
C4A1 5E16
C4A2 5E33
C4A3 5E81
C4A4 5F14
C4A5 5F35
C4A6 5F6B
C4A7 5FB4
C4A8 61F2
C4A9 6311
C4AA 66A2
C4AB 671D
C4AC 6F6E
C4AD 7252
C4AE 753A
C4AF 773A
C4B0 8074
C4B1 8139
C4B2 8178
C4B3 8776
C4B4 8ABF
C4B5 8ADC
C4B6 8D85
C4B7 8DF3
C4B8 929A
C4B9 9577
C4BA 9802
C4BB 9CE5
C4BC 52C5
C4BD 6357
C4BE 76F4
C4BF 6715
C4C0 6C88
C4C1 73CD
C4C2 8CC3
C4C3 93AE
C4C4 9673
C4C5 6D25
C4C6 589C
C4C7 690E
C4C8 69CC
C4C9 8FFD
C4CA 939A
C4CB 75DB
C4CC 901A
C4CD 585A
C4CE 6802
C4CF 63B4
C4D0 69FB
C4D1 4F43
C4D2 6F2C
C4D3 67D8
C4D4 8FBB
C4D5 8526
C4D6 7DB4
C4D7 9354
C4D8 693F
C4D9 6F70
C4DA 576A
C4DB 58F7
C4DC 5B2C
C4DD 7D2C
C4DE 722A
C4DF 540A
C4E0 91E3
C4E1 9DB4
C4E2 4EAD
C4E3 4F4E
C4E4 505C
C4E5 5075
C4E6 5243
C4E7 8C9E
C4E8 5448
C4E9 5824
C4EA 5B9A
C4EB 5E1D
C4EC 5E95
C4ED 5EAD
C4EE 5EF7
C4EF 5F1F
C4F0 608C
C4F1 62B5
C4F2 633A
C4F3 63D0
C4F4 68AF
C4F5 6C40
C4F6 7887
C4F7 798E
C4F8 7A0B
C4F9 7DE0
C4FA 8247
C4FB 8A02
C4FC 8AE6
C4FD 8E44
C4FE 9013
C5A1 90B8
C5A2 912D
C5A3 91D8
C5A4 9F0E
C5A5 6CE5
C5A6 6458
C5A7 64E2
C5A8 6575
C5A9 6EF4
C5AA 7684
C5AB 7B1B
C5AC 9069
C5AD 93D1
C5AE 6EBA
C5AF 54F2
C5B0 5FB9
C5B1 64A4
C5B2 8F4D
C5B3 8FED
C5B4 9244
C5B5 5178
C5B6 586B
C5B7 5929
C5B8 5C55
C5B9 5E97
C5BA 6DFB
C5BB 7E8F
C5BC 751C
C5BD 8CBC
C5BE 8EE2
C5BF 985B
C5C0 70B9
C5C1 4F1D
C5C2 6BBF
C5C3 6FB1
C5C4 7530
C5C5 96FB
C5C6 514E
C5C7 5410
C5C8 5835
C5C9 5857
C5CA 59AC
C5CB 5C60
C5CC 5F92
C5CD 6597
C5CE 675C
C5CF 6E21
C5D0 767B
C5D1 83DF
C5D2 8CED
C5D3 9014
C5D4 90FD
C5D5 934D
C5D6 7825
C5D7 783A
C5D8 52AA
C5D9 5EA6
C5DA 571F
C5DB 5974
C5DC 6012
C5DD 5012
C5DE 515A
C5DF 51AC
C5E0 51CD
C5E1 5200
C5E2 5510
C5E3 5854
C5E4 5858
C5E5 5957
C5E6 5B95
C5E7 5CF6
C5E8 5D8B
C5E9 60BC
C5EA 6295
C5EB 642D
C5EC 6771
C5ED 6843
C5EE 68BC
C5EF 68DF
C5F0 76D7
C5F1 6DD8
C5F2 6E6F
C5F3 6D9B
C5F4 706F
C5F5 71C8
C5F6 5F53
C5F7 75D8
C5F8 7977
C5F9 7B49
C5FA 7B54
C5FB 7B52
C5FC 7CD6
C5FD 7D71
C5FE 5230
C6A1 8463
C6A2 8569
C6A3 85E4
C6A4 8A0E
C6A5 8B04
C6A6 8C46
C6A7 8E0F
C6A8 9003
C6A9 900F
C6AA 9419
C6AB 9676
C6AC 982D
C6AD 9A30
C6AE 95D8
C6AF 50CD
C6B0 52D5
C6B1 540C
C6B2 5802
C6B3 5C0E
C6B4 61A7
C6B5 649E
C6B6 6D1E
C6B7 77B3
C6B8 7AE5
C6B9 80F4
C6BA 8404
C6BB 9053
C6BC 9285
C6BD 5CE0
C6BE 9D07
C6BF 533F
C6C0 5F97
C6C1 5FB3
C6C2 6D9C
C6C3 7279
C6C4 7763
C6C5 79BF
C6C6 7BE4
C6C7 6BD2
C6C8 72EC
C6C9 8AAD
C6CA 6803
C6CB 6A61
C6CC 51F8
C6CD 7A81
C6CE 6934
C6CF 5C4A
C6D0 9CF6
C6D1 82EB
C6D2 5BC5
C6D3 9149
C6D4 701E
C6D5 5678
C6D6 5C6F
C6D7 60C7
C6D8 6566
C6D9 6C8C
C6DA 8C5A
C6DB 9041
C6DC 9813
C6DD 5451
C6DE 66C7
C6DF 920D
C6E0 5948
C6E1 90A3
C6E2 5185
C6E3 4E4D
C6E4 51EA
C6E5 8599
C6E6 8B0E
C6E7 7058
C6E8 637A
C6E9 934B
C6EA 6962
C6EB 99B4
C6EC 7E04
C6ED 7577
C6EE 5357
C6EF 6960
C6F0 8EDF
C6F1 96E3
C6F2 6C5D
C6F3 4E8C
C6F4 5C3C
C6F5 5F10
C6F6 8FE9
C6F7 5302
C6F8 8CD1
C6F9 8089
C6FA 8679
C6FB 5EFF
C6FC 65E5
C6FD 4E73
C6FE 5165
C7A1 5982
C7A2 5C3F
C7A3 97EE
C7A4 4EFB
C7A5 598A
C7A6 5FCD
C7A7 8A8D
C7A8 6FE1
C7A9 79B0
C7AA 7962
C7AB 5BE7
C7AC 8471
C7AD 732B
C7AE 71B1
C7AF 5E74
C7B0 5FF5
C7B1 637B
C7B2 649A
C7B3 71C3
C7B4 7C98
C7B5 4E43
C7B6 5EFC
C7B7 4E4B
C7B8 57DC
C7B9 56A2
C7BA 60A9
C7BB 6FC3
C7BC 7D0D
C7BD 80FD
C7BE 8133
C7BF 81BF
C7C0 8FB2
C7C1 8997
C7C2 86A4
C7C3 5DF4
C7C4 628A
C7C5 64AD
C7C6 8987
C7C7 6777
C7C8 6CE2
C7C9 6D3E
C7CA 7436
C7CB 7834
C7CC 5A46
C7CD 7F75
C7CE 82AD
C7CF 99AC
C7D0 4FF3
C7D1 5EC3
C7D2 62DD
C7D3 6392
C7D4 6557
C7D5 676F
C7D6 76C3
C7D7 724C
C7D8 80CC
C7D9 80BA
C7DA 8F29
C7DB 914D
C7DC 500D
C7DD 57F9
C7DE 5A92
C7DF 6885
C7E0 6973
C7E1 7164
C7E2 72FD
C7E3 8CB7
C7E4 58F2
C7E5 8CE0
C7E6 966A
C7E7 9019
C7E8 877F
C7E9 79E4
C7EA 77E7
C7EB 8429
C7EC 4F2F
C7ED 5265
C7EE 535A
C7EF 62CD
C7F0 67CF
C7F1 6CCA
C7F2 767D
C7F3 7B94
C7F4 7C95
C7F5 8236
C7F6 8584
C7F7 8FEB
C7F8 66DD
C7F9 6F20
C7FA 7206
C7FB 7E1B
C7FC 83AB
C7FD 99C1
C7FE 9EA6
C8A1 51FD
C8A2 7BB1
C8A3 7872
C8A4 7BB8
C8A5 8087
C8A6 7B48
C8A7 6AE8
C8A8 5E61
C8A9 808C
C8AA 7551
C8AB 7560
C8AC 516B
C8AD 9262
C8AE 6E8C
C8AF 767A
C8B0 9197
C8B1 9AEA
C8B2 4F10
C8B3 7F70
C8B4 629C
C8B5 7B4F
C8B6 95A5
C8B7 9CE9
C8B8 567A
C8B9 5859
C8BA 86E4
C8BB 96BC
C8BC 4F34
C8BD 5224
C8BE 534A
C8BF 53CD
C8C0 53DB
C8C1 5E06
C8C2 642C
C8C3 6591
C8C4 677F
C8C5 6C3E
C8C6 6C4E
C8C7 7248
C8C8 72AF
C8C9 73ED
C8CA 7554
C8CB 7E41
C8CC 822C
C8CD 85E9
C8CE 8CA9
C8CF 7BC4
C8D0 91C6
C8D1 7169
C8D2 9812
C8D3 98EF
C8D4 633D
C8D5 6669
C8D6 756A
C8D7 76E4
C8D8 78D0
C8D9 8543
C8DA 86EE
C8DB 532A
C8DC 5351
C8DD 5426
C8DE 5983
C8DF 5E87
C8E0 5F7C
C8E1 60B2
C8E2 6249
C8E3 6279
C8E4 62AB
C8E5 6590
C8E6 6BD4
C8E7 6CCC
C8E8 75B2
C8E9 76AE
C8EA 7891
C8EB 79D8
C8EC 7DCB
C8ED 7F77
C8EE 80A5
C8EF 88AB
C8F0 8AB9
C8F1 8CBB
C8F2 907F
C8F3 975E
C8F4 98DB
C8F5 6A0B
C8F6 7C38
C8F7 5099
C8F8 5C3E
C8F9 5FAE
C8FA 6787
C8FB 6BD8
C8FC 7435
C8FD 7709
C8FE 7F8E
C9A1 9F3B
C9A2 67CA
C9A3 7A17
C9A4 5339
C9A5 758B
C9A6 9AED
C9A7 5F66
C9A8 819D
C9A9 83F1
C9AA 8098
C9AB 5F3C
C9AC 5FC5
C9AD 7562
C9AE 7B46
C9AF 903C
C9B0 6867
C9B1 59EB
C9B2 5A9B
C9B3 7D10
C9B4 767E
C9B5 8B2C
C9B6 4FF5
C9B7 5F6A
C9B8 6A19
C9B9 6C37
C9BA 6F02
C9BB 74E2
C9BC 7968
C9BD 8868
C9BE 8A55
C9BF 8C79
C9C0 5EDF
C9C1 63CF
C9C2 75C5
C9C3 79D2
C9C4 82D7
C9C5 9328
C9C6 92F2
C9C7 849C
C9C8 86ED
C9C9 9C2D
C9CA 54C1
C9CB 5F6C
C9CC 658C
C9CD 6D5C
C9CE 7015
C9CF 8CA7
C9D0 8CD3
C9D1 983B
C9D2 654F
C9D3 74F6
C9D4 4E0D
C9D5 4ED8
C9D6 57E0
C9D7 592B
C9D8 5A66
C9D9 5BCC
C9DA 51A8
C9DB 5E03
C9DC 5E9C
C9DD 6016
C9DE 6276
C9DF 6577
C9E0 65A7
C9E1 666E
C9E2 6D6E
C9E3 7236
C9E4 7B26
C9E5 8150
C9E6 819A
C9E7 8299
C9E8 8B5C
C9E9 8CA0
C9EA 8CE6
C9EB 8D74
C9EC 961C
C9ED 9644
C9EE 4FAE
C9EF 64AB
C9F0 6B66
C9F1 821E
C9F2 8461
C9F3 856A
C9F4 90E8
C9F5 5C01
C9F6 6953
C9F7 98A8
C9F8 847A
C9F9 8557
C9FA 4F0F
C9FB 526F
C9FC 5FA9
C9FD 5E45
C9FE 670D
CAA1 798F
CAA2 8179
CAA3 8907
CAA4 8986
CAA5 6DF5
CAA6 5F17
CAA7 6255
CAA8 6CB8
CAA9 4ECF
CAAA 7269
CAAB 9B92
CAAC 5206
CAAD 543B
CAAE 5674
CAAF 58B3
CAB0 61A4
CAB1 626E
CAB2 711A
CAB3 596E
CAB4 7C89
CAB5 7CDE
CAB6 7D1B
CAB7 96F0
CAB8 6587
CAB9 805E
CABA 4E19
CABB 4F75
CABC 5175
CABD 5840
CABE 5E63
CABF 5E73
CAC0 5F0A
CAC1 67C4
CAC2 4E26
CAC3 853D
CAC4 9589
CAC5 965B
CAC6 7C73
CAC7 9801
CAC8 50FB
CAC9 58C1
CACA 7656
CACB 78A7
CACC 5225
CACD 77A5
CACE 8511
CACF 7B86
CAD0 504F
CAD1 5909
CAD2 7247
CAD3 7BC7
CAD4 7DE8
CAD5 8FBA
CAD6 8FD4
CAD7 904D
CAD8 4FBF
CAD9 52C9
CADA 5A29
CADB 5F01
CADC 97AD
CADD 4FDD
CADE 8217
CADF 92EA
CAE0 5703
CAE1 6355
CAE2 6B69
CAE3 752B
CAE4 88DC
CAE5 8F14
CAE6 7A42
CAE7 52DF
CAE8 5893
CAE9 6155
CAEA 620A
CAEB 66AE
CAEC 6BCD
CAED 7C3F
CAEE 83E9
CAEF 5023
CAF0 4FF8
CAF1 5305
CAF2 5446
CAF3 5831
CAF4 5949
CAF5 5B9D
CAF6 5CF0
CAF7 5CEF
CAF8 5D29
CAF9 5E96
CAFA 62B1
CAFB 6367
CAFC 653E
CAFD 65B9
CAFE 670B
CBA1 6CD5
CBA2 6CE1
CBA3 70F9
CBA4 7832
CBA5 7E2B
CBA6 80DE
CBA7 82B3
CBA8 840C
CBA9 84EC
CBAA 8702
CBAB 8912
CBAC 8A2A
CBAD 8C4A
CBAE 90A6
CBAF 92D2
CBB0 98FD
CBB1 9CF3
CBB2 9D6C
CBB3 4E4F
CBB4 4EA1
CBB5 508D
CBB6 5256
CBB7 574A
CBB8 59A8
CBB9 5E3D
CBBA 5FD8
CBBB 5FD9
CBBC 623F
CBBD 66B4
CBBE 671B
CBBF 67D0
CBC0 68D2
CBC1 5192
CBC2 7D21
CBC3 80AA
CBC4 81A8
CBC5 8B00
CBC6 8C8C
CBC7 8CBF
CBC8 927E
CBC9 9632
CBCA 5420
CBCB 982C
CBCC 5317
CBCD 50D5
CBCE 535C
CBCF 58A8
CBD0 64B2
CBD1 6734
CBD2 7267
CBD3 7766
CBD4 7A46
CBD5 91E6
CBD6 52C3
CBD7 6CA1
CBD8 6B86
CBD9 5800
CBDA 5E4C
CBDB 5954
CBDC 672C
CBDD 7FFB
CBDE 51E1
CBDF 76C6
CBE0 6469
CBE1 78E8
CBE2 9B54
CBE3 9EBB
CBE4 57CB
CBE5 59B9
CBE6 6627
CBE7 679A
CBE8 6BCE
CBE9 54E9
CBEA 69D9
CBEB 5E55
CBEC 819C
CBED 6795
CBEE 9BAA
CBEF 67FE
CBF0 9C52
CBF1 685D
CBF2 4EA6
CBF3 4FE3
CBF4 53C8
CBF5 62B9
CBF6 672B
CBF7 6CAB
CBF8 8FC4
CBF9 4FAD
CBFA 7E6D
CBFB 9EBF
CBFC 4E07
CBFD 6162
CBFE 6E80
CCA1 6F2B
CCA2 8513
CCA3 5473
CCA4 672A
CCA5 9B45
CCA6 5DF3
CCA7 7B95
CCA8 5CAC
CCA9 5BC6
CCAA 871C
CCAB 6E4A
CCAC 84D1
CCAD 7A14
CCAE 8108
CCAF 5999
CCB0 7C8D
CCB1 6C11
CCB2 7720
CCB3 52D9
CCB4 5922
CCB5 7121
CCB6 725F
CCB7 77DB
CCB8 9727
CCB9 9D61
CCBA 690B
CCBB 5A7F
CCBC 5A18
CCBD 51A5
CCBE 540D
CCBF 547D
CCC0 660E
CCC1 76DF
CCC2 8FF7
CCC3 9298
CCC4 9CF4
CCC5 59EA
CCC6 725D
CCC7 6EC5
CCC8 514D
CCC9 68C9
CCCA 7DBF
CCCB 7DEC
CCCC 9762
CCCD 9EBA
CCCE 6478
CCCF 6A21
CCD0 8302
CCD1 5984
CCD2 5B5F
CCD3 6BDB
CCD4 731B
CCD5 76F2
CCD6 7DB2
CCD7 8017
CCD8 8499
CCD9 5132
CCDA 6728
CCDB 9ED9
CCDC 76EE
CCDD 6762
CCDE 52FF
CCDF 9905
CCE0 5C24
CCE1 623B
CCE2 7C7E
CCE3 8CB0
CCE4 554F
CCE5 60B6
CCE6 7D0B
CCE7 9580
CCE8 5301
CCE9 4E5F
CCEA 51B6
CCEB 591C
CCEC 723A
CCED 8036
CCEE 91CE
CCEF 5F25
CCF0 77E2
CCF1 5384
CCF2 5F79
CCF3 7D04
CCF4 85AC
CCF5 8A33
CCF6 8E8D
CCF7 9756
CCF8 67F3
CCF9 85AE
CCFA 9453
CCFB 6109
CCFC 6108
CCFD 6CB9
CCFE 7652
CDA1 8AED
CDA2 8F38
CDA3 552F
CDA4 4F51
CDA5 512A
CDA6 52C7
CDA7 53CB
CDA8 5BA5
CDA9 5E7D
CDAA 60A0
CDAB 6182
CDAC 63D6
CDAD 6709
CDAE 67DA
CDAF 6E67
CDB0 6D8C
CDB1 7336
CDB2 7337
CDB3 7531
CDB4 7950
CDB5 88D5
CDB6 8A98
CDB7 904A
CDB8 9091
CDB9 90F5
CDBA 96C4
CDBB 878D
CDBC 5915
CDBD 4E88
CDBE 4F59
CDBF 4E0E
CDC0 8A89
CDC1 8F3F
CDC2 9810
CDC3 50AD
CDC4 5E7C
CDC5 5996
CDC6 5BB9
CDC7 5EB8
CDC8 63DA
CDC9 63FA
CDCA 64C1
CDCB 66DC
CDCC 694A
CDCD 69D8
CDCE 6D0B
CDCF 6EB6
CDD0 7194
CDD1 7528
CDD2 7AAF
CDD3 7F8A
CDD4 8000
CDD5 8449
CDD6 84C9
CDD7 8981
CDD8 8B21
CDD9 8E0A
CDDA 9065
CDDB 967D
CDDC 990A
CDDD 617E
CDDE 6291
CDDF 6B32
CDE0 6C83
CDE1 6D74
CDE2 7FCC
CDE3 7FFC
CDE4 6DC0
CDE5 7F85
CDE6 87BA
CDE7 88F8
CDE8 6765
CDE9 83B1
CDEA 983C
CDEB 96F7
CDEC 6D1B
CDED 7D61
CDEE 843D
CDEF 916A
CDF0 4E71
CDF1 5375
CDF2 5D50
CDF3 6B04
CDF4 6FEB
CDF5 85CD
CDF6 862D
CDF7 89A7
CDF8 5229
CDF9 540F
CDFA 5C65
CDFB 674E
CDFC 68A8
CDFD 7406
CDFE 7483
CEA1 75E2
CEA2 88CF
CEA3 88E1
CEA4 91CC
CEA5 96E2
CEA6 9678
CEA7 5F8B
CEA8 7387
CEA9 7ACB
CEAA 844E
CEAB 63A0
CEAC 7565
CEAD 5289
CEAE 6D41
CEAF 6E9C
CEB0 7409
CEB1 7559
CEB2 786B
CEB3 7C92
CEB4 9686
CEB5 7ADC
CEB6 9F8D
CEB7 4FB6
CEB8 616E
CEB9 65C5
CEBA 865C
CEBB 4E86
CEBC 4EAE
CEBD 50DA
CEBE 4E21
CEBF 51CC
CEC0 5BEE
CEC1 6599
CEC2 6881
CEC3 6DBC
CEC4 731F
CEC5 7642
CEC6 77AD
CEC7 7A1C
CEC8 7CE7
CEC9 826F
CECA 8AD2
CECB 907C
CECC 91CF
CECD 9675
CECE 9818
CECF 529B
CED0 7DD1
CED1 502B
CED2 5398
CED3 6797
CED4 6DCB
CED5 71D0
CED6 7433
CED7 81E8
CED8 8F2A
CED9 96A3
CEDA 9C57
CEDB 9E9F
CEDC 7460
CEDD 5841
CEDE 6D99
CEDF 7D2F
CEE0 985E
CEE1 4EE4
CEE2 4F36
CEE3 4F8B
CEE4 51B7
CEE5 52B1
CEE6 5DBA
CEE7 601C
CEE8 73B2
CEE9 793C
CEEA 82D3
CEEB 9234
CEEC 96B7
CEED 96F6
CEEE 970A
CEEF 9E97
CEF0 9F62
CEF1 66A6
CEF2 6B74
CEF3 5217
CEF4 52A3
CEF5 70C8
CEF6 88C2
CEF7 5EC9
CEF8 604B
CEF9 6190
CEFA 6F23
CEFB 7149
CEFC 7C3E
CEFD 7DF4
CEFE 806F
CFA1 84EE
CFA2 9023
CFA3 932C
CFA4 5442
CFA5 9B6F
CFA6 6AD3
CFA7 7089
CFA8 8CC2
CFA9 8DEF
CFAA 9732
CFAB 52B4
CFAC 5A41
CFAD 5ECA
CFAE 5F04
CFAF 6717
CFB0 697C
CFB1 6994
CFB2 6D6A
CFB3 6F0F
CFB4 7262
CFB5 72FC
CFB6 7BED
CFB7 8001
CFB8 807E
CFB9 874B
CFBA 90CE
CFBB 516D
CFBC 9E93
CFBD 7984
CFBE 808B
CFBF 9332
CFC0 8AD6
CFC1 502D
CFC2 548C
CFC3 8A71
CFC4 6B6A
CFC5 8CC4
CFC6 8107
CFC7 60D1
CFC8 67A0
CFC9 9DF2
CFCA 4E99
CFCB 4E98
CFCC 9C10
CFCD 8A6B
CFCE 85C1
CFCF 8568
CFD0 6900
CFD1 6E7E
CFD2 7897
CFD3 8155
D0A1 5F0C
D0A2 4E10
D0A3 4E15
D0A4 4E2A
D0A5 4E31
D0A6 4E36
D0A7 4E3C
D0A8 4E3F
D0A9 4E42
D0AA 4E56
D0AB 4E58
D0AC 4E82
D0AD 4E85
D0AE 8C6B
D0AF 4E8A
D0B0 8212
D0B1 5F0D
D0B2 4E8E
D0B3 4E9E
D0B4 4E9F
D0B5 4EA0
D0B6 4EA2
D0B7 4EB0
D0B8 4EB3
D0B9 4EB6
D0BA 4ECE
D0BB 4ECD
D0BC 4EC4
D0BD 4EC6
D0BE 4EC2
D0BF 4ED7
D0C0 4EDE
D0C1 4EED
D0C2 4EDF
D0C3 4EF7
D0C4 4F09
D0C5 4F5A
D0C6 4F30
D0C7 4F5B
D0C8 4F5D
D0C9 4F57
D0CA 4F47
D0CB 4F76
D0CC 4F88
D0CD 4F8F
D0CE 4F98
D0CF 4F7B
D0D0 4F69
D0D1 4F70
D0D2 4F91
D0D3 4F6F
D0D4 4F86
D0D5 4F96
D0D6 5118
D0D7 4FD4
D0D8 4FDF
D0D9 4FCE
D0DA 4FD8
D0DB 4FDB
D0DC 4FD1
D0DD 4FDA
D0DE 4FD0
D0DF 4FE4
D0E0 4FE5
D0E1 501A
D0E2 5028
D0E3 5014
D0E4 502A
D0E5 5025
D0E6 5005
D0E7 4F1C
D0E8 4FF6
D0E9 5021
D0EA 5029
D0EB 502C
D0EC 4FFE
D0ED 4FEF
D0EE 5011
D0EF 5006
D0F0 5043
D0F1 5047
D0F2 6703
D0F3 5055
D0F4 5050
D0F5 5048
D0F6 505A
D0F7 5056
D0F8 506C
D0F9 5078
D0FA 5080
D0FB 509A
D0FC 5085
D0FD 50B4
D0FE 50B2
D1A1 50C9
D1A2 50CA
D1A3 50B3
D1A4 50C2
D1A5 50D6
D1A6 50DE
D1A7 50E5
D1A8 50ED
D1A9 50E3
D1AA 50EE
D1AB 50F9
D1AC 50F5
D1AD 5109
D1AE 5101
D1AF 5102
D1B0 5116
D1B1 5115
D1B2 5114
D1B3 511A
D1B4 5121
D1B5 513A
D1B6 5137
D1B7 513C
D1B8 513B
D1B9 513F
D1BA 5140
D1BB 5152
D1BC 514C
D1BD 5154
D1BE 5162
D1BF 7AF8
D1C0 5169
D1C1 516A
D1C2 516E
D1C3 5180
D1C4 5182
D1C5 56D8
D1C6 518C
D1C7 5189
D1C8 518F
D1C9 5191
D1CA 5193
D1CB 5195
D1CC 5196
D1CD 51A4
D1CE 51A6
D1CF 51A2
D1D0 51A9
D1D1 51AA
D1D2 51AB
D1D3 51B3
D1D4 51B1
D1D5 51B2
D1D6 51B0
D1D7 51B5
D1D8 51BD
D1D9 51C5
D1DA 51C9
D1DB 51DB
D1DC 51E0
D1DD 8655
D1DE 51E9
D1DF 51ED
D1E0 51F0
D1E1 51F5
D1E2 51FE
D1E3 5204
D1E4 520B
D1E5 5214
D1E6 520E
D1E7 5227
D1E8 522A
D1E9 522E
D1EA 5233
D1EB 5239
D1EC 524F
D1ED 5244
D1EE 524B
D1EF 524C
D1F0 525E
D1F1 5254
D1F2 526A
D1F3 5274
D1F4 5269
D1F5 5273
D1F6 527F
D1F7 527D
D1F8 528D
D1F9 5294
D1FA 5292
D1FB 5271
D1FC 5288
D1FD 5291
D1FE 8FA8
D2A1 8FA7
D2A2 52AC
D2A3 52AD
D2A4 52BC
D2A5 52B5
D2A6 52C1
D2A7 52CD
D2A8 52D7
D2A9 52DE
D2AA 52E3
D2AB 52E6
D2AC 98ED
D2AD 52E0
D2AE 52F3
D2AF 52F5
D2B0 52F8
D2B1 52F9
D2B2 5306
D2B3 5308
D2B4 7538
D2B5 530D
D2B6 5310
D2B7 530F
D2B8 5315
D2B9 531A
D2BA 5323
D2BB 532F
D2BC 5331
D2BD 5333
D2BE 5338
D2BF 5340
D2C0 5346
D2C1 5345
D2C2 4E17
D2C3 5349
D2C4 534D
D2C5 51D6
D2C6 535E
D2C7 5369
D2C8 536E
D2C9 5918
D2CA 537B
D2CB 5377
D2CC 5382
D2CD 5396
D2CE 53A0
D2CF 53A6
D2D0 53A5
D2D1 53AE
D2D2 53B0
D2D3 53B6
D2D4 53C3
D2D5 7C12
D2D6 96D9
D2D7 53DF
D2D8 66FC
D2D9 71EE
D2DA 53EE
D2DB 53E8
D2DC 53ED
D2DD 53FA
D2DE 5401
D2DF 543D
D2E0 5440
D2E1 542C
D2E2 542D
D2E3 543C
D2E4 542E
D2E5 5436
D2E6 5429
D2E7 541D
D2E8 544E
D2E9 548F
D2EA 5475
D2EB 548E
D2EC 545F
D2ED 5471
D2EE 5477
D2EF 5470
D2F0 5492
D2F1 547B
D2F2 5480
D2F3 5476
D2F4 5484
D2F5 5490
D2F6 5486
D2F7 54C7
D2F8 54A2
D2F9 54B8
D2FA 54A5
D2FB 54AC
D2FC 54C4
D2FD 54C8
D2FE 54A8
D3A1 54AB
D3A2 54C2
D3A3 54A4
D3A4 54BE
D3A5 54BC
D3A6 54D8
D3A7 54E5
D3A8 54E6
D3A9 550F
D3AA 5514
D3AB 54FD
D3AC 54EE
D3AD 54ED
D3AE 54FA
D3AF 54E2
D3B0 5539
D3B1 5540
D3B2 5563
D3B3 554C
D3B4 552E
D3B5 555C
D3B6 5545
D3B7 5556
D3B8 5557
D3B9 5538
D3BA 5533
D3BB 555D
D3BC 5599
D3BD 5580
D3BE 54AF
D3BF 558A
D3C0 559F
D3C1 557B
D3C2 557E
D3C3 5598
D3C4 559E
D3C5 55AE
D3C6 557C
D3C7 5583
D3C8 55A9
D3C9 5587
D3CA 55A8
D3CB 55DA
D3CC 55C5
D3CD 55DF
D3CE 55C4
D3CF 55DC
D3D0 55E4
D3D1 55D4
D3D2 5614
D3D3 55F7
D3D4 5616
D3D5 55FE
D3D6 55FD
D3D7 561B
D3D8 55F9
D3D9 564E
D3DA 5650
D3DB 71DF
D3DC 5634
D3DD 5636
D3DE 5632
D3DF 5638
D3E0 566B
D3E1 5664
D3E2 562F
D3E3 566C
D3E4 566A
D3E5 5686
D3E6 5680
D3E7 568A
D3E8 56A0
D3E9 5694
D3EA 568F
D3EB 56A5
D3EC 56AE
D3ED 56B6
D3EE 56B4
D3EF 56C2
D3F0 56BC
D3F1 56C1
D3F2 56C3
D3F3 56C0
D3F4 56C8
D3F5 56CE
D3F6 56D1
D3F7 56D3
D3F8 56D7
D3F9 56EE
D3FA 56F9
D3FB 5700
D3FC 56FF
D3FD 5704
D3FE 5709
D4A1 5708
D4A2 570B
D4A3 570D
D4A4 5713
D4A5 5718
D4A6 5716
D4A7 55C7
D4A8 571C
D4A9 5726
D4AA 5737
D4AB 5738
D4AC 574E
D4AD 573B
D4AE 5740
D4AF 574F
D4B0 5769
D4B1 57C0
D4B2 5788
D4B3 5761
D4B4 577F
D4B5 5789
D4B6 5793
D4B7 57A0
D4B8 57B3
D4B9 57A4
D4BA 57AA
D4BB 57B0
D4BC 57C3
D4BD 57C6
D4BE 57D4
D4BF 57D2
D4C0 57D3
D4C1 580A
D4C2 57D6
D4C3 57E3
D4C4 580B
D4C5 5819
D4C6 581D
D4C7 5872
D4C8 5821
D4C9 5862
D4CA 584B
D4CB 5870
D4CC 6BC0
D4CD 5852
D4CE 583D
D4CF 5879
D4D0 5885
D4D1 58B9
D4D2 589F
D4D3 58AB
D4D4 58BA
D4D5 58DE
D4D6 58BB
D4D7 58B8
D4D8 58AE
D4D9 58C5
D4DA 58D3
D4DB 58D1
D4DC 58D7
D4DD 58D9
D4DE 58D8
D4DF 58E5
D4E0 58DC
D4E1 58E4
D4E2 58DF
D4E3 58EF
D4E4 58FA
D4E5 58F9
D4E6 58FB
D4E7 58FC
D4E8 58FD
D4E9 5902
D4EA 590A
D4EB 5910
D4EC 591B
D4ED 68A6
D4EE 5925
D4EF 592C
D4F0 592D
D4F1 5932
D4F2 5938
D4F3 593E
D4F4 7AD2
D4F5 5955
D4F6 5950
D4F7 594E
D4F8 595A
D4F9 5958
D4FA 5962
D4FB 5960
D4FC 5967
D4FD 596C
D4FE 5969
D5A1 5978
D5A2 5981
D5A3 599D
D5A4 4F5E
D5A5 4FAB
D5A6 59A3
D5A7 59B2
D5A8 59C6
D5A9 59E8
D5AA 59DC
D5AB 598D
D5AC 59D9
D5AD 59DA
D5AE 5A25
D5AF 5A1F
D5B0 5A11
D5B1 5A1C
D5B2 5A09
D5B3 5A1A
D5B4 5A40
D5B5 5A6C
D5B6 5A49
D5B7 5A35
D5B8 5A36
D5B9 5A62
D5BA 5A6A
D5BB 5A9A
D5BC 5ABC
D5BD 5ABE
D5BE 5ACB
D5BF 5AC2
D5C0 5ABD
D5C1 5AE3
D5C2 5AD7
D5C3 5AE6
D5C4 5AE9
D5C5 5AD6
D5C6 5AFA
D5C7 5AFB
D5C8 5B0C
D5C9 5B0B
D5CA 5B16
D5CB 5B32
D5CC 5AD0
D5CD 5B2A
D5CE 5B36
D5CF 5B3E
D5D0 5B43
D5D1 5B45
D5D2 5B40
D5D3 5B51
D5D4 5B55
D5D5 5B5A
D5D6 5B5B
D5D7 5B65
D5D8 5B69
D5D9 5B70
D5DA 5B73
D5DB 5B75
D5DC 5B78
D5DD 6588
D5DE 5B7A
D5DF 5B80
D5E0 5B83
D5E1 5BA6
D5E2 5BB8
D5E3 5BC3
D5E4 5BC7
D5E5 5BC9
D5E6 5BD4
D5E7 5BD0
D5E8 5BE4
D5E9 5BE6
D5EA 5BE2
D5EB 5BDE
D5EC 5BE5
D5ED 5BEB
D5EE 5BF0
D5EF 5BF6
D5F0 5BF3
D5F1 5C05
D5F2 5C07
D5F3 5C08
D5F4 5C0D
D5F5 5C13
D5F6 5C20
D5F7 5C22
D5F8 5C28
D5F9 5C38
D5FA 5C39
D5FB 5C41
D5FC 5C46
D5FD 5C4E
D5FE 5C53
D6A1 5C50
D6A2 5C4F
D6A3 5B71
D6A4 5C6C
D6A5 5C6E
D6A6 4E62
D6A7 5C76
D6A8 5C79
D6A9 5C8C
D6AA 5C91
D6AB 5C94
D6AC 599B
D6AD 5CAB
D6AE 5CBB
D6AF 5CB6
D6B0 5CBC
D6B1 5CB7
D6B2 5CC5
D6B3 5CBE
D6B4 5CC7
D6B5 5CD9
D6B6 5CE9
D6B7 5CFD
D6B8 5CFA
D6B9 5CED
D6BA 5D8C
D6BB 5CEA
D6BC 5D0B
D6BD 5D15
D6BE 5D17
D6BF 5D5C
D6C0 5D1F
D6C1 5D1B
D6C2 5D11
D6C3 5D14
D6C4 5D22
D6C5 5D1A
D6C6 5D19
D6C7 5D18
D6C8 5D4C
D6C9 5D52
D6CA 5D4E
D6CB 5D4B
D6CC 5D6C
D6CD 5D73
D6CE 5D76
D6CF 5D87
D6D0 5D84
D6D1 5D82
D6D2 5DA2
D6D3 5D9D
D6D4 5DAC
D6D5 5DAE
D6D6 5DBD
D6D7 5D90
D6D8 5DB7
D6D9 5DBC
D6DA 5DC9
D6DB 5DCD
D6DC 5DD3
D6DD 5DD2
D6DE 5DD6
D6DF 5DDB
D6E0 5DEB
D6E1 5DF2
D6E2 5DF5
D6E3 5E0B
D6E4 5E1A
D6E5 5E19
D6E6 5E11
D6E7 5E1B
D6E8 5E36
D6E9 5E37
D6EA 5E44
D6EB 5E43
D6EC 5E40
D6ED 5E4E
D6EE 5E57
D6EF 5E54
D6F0 5E5F
D6F1 5E62
D6F2 5E64
D6F3 5E47
D6F4 5E75
D6F5 5E76
D6F6 5E7A
D6F7 9EBC
D6F8 5E7F
D6F9 5EA0
D6FA 5EC1
D6FB 5EC2
D6FC 5EC8
D6FD 5ED0
D6FE 5ECF
D7A1 5ED6
D7A2 5EE3
D7A3 5EDD
D7A4 5EDA
D7A5 5EDB
D7A6 5EE2
D7A7 5EE1
D7A8 5EE8
D7A9 5EE9
D7AA 5EEC
D7AB 5EF1
D7AC 5EF3
D7AD 5EF0
D7AE 5EF4
D7AF 5EF8
D7B0 5EFE
D7B1 5F03
D7B2 5F09
D7B3 5F5D
D7B4 5F5C
D7B5 5F0B
D7B6 5F11
D7B7 5F16
D7B8 5F29
D7B9 5F2D
D7BA 5F38
D7BB 5F41
D7BC 5F48
D7BD 5F4C
D7BE 5F4E
D7BF 5F2F
D7C0 5F51
D7C1 5F56
D7C2 5F57
D7C3 5F59
D7C4 5F61
D7C5 5F6D
D7C6 5F73
D7C7 5F77
D7C8 5F83
D7C9 5F82
D7CA 5F7F
D7CB 5F8A
D7CC 5F88
D7CD 5F91
D7CE 5F87
D7CF 5F9E
D7D0 5F99
D7D1 5F98
D7D2 5FA0
D7D3 5FA8
D7D4 5FAD
D7D5 5FBC
D7D6 5FD6
D7D7 5FFB
D7D8 5FE4
D7D9 5FF8
D7DA 5FF1
D7DB 5FDD
D7DC 60B3
D7DD 5FFF
D7DE 6021
D7DF 6060
D7E0 6019
D7E1 6010
D7E2 6029
D7E3 600E
D7E4 6031
D7E5 601B
D7E6 6015
D7E7 602B
D7E8 6026
D7E9 600F
D7EA 603A
D7EB 605A
D7EC 6041
D7ED 606A
D7EE 6077
D7EF 605F
D7F0 604A
D7F1 6046
D7F2 604D
D7F3 6063
D7F4 6043
D7F5 6064
D7F6 6042
D7F7 606C
D7F8 606B
D7F9 6059
D7FA 6081
D7FB 608D
D7FC 60E7
D7FD 6083
D7FE 609A
D8A1 6084
D8A2 609B
D8A3 6096
D8A4 6097
D8A5 6092
D8A6 60A7
D8A7 608B
D8A8 60E1
D8A9 60B8
D8AA 60E0
D8AB 60D3
D8AC 60B4
D8AD 5FF0
D8AE 60BD
D8AF 60C6
D8B0 60B5
D8B1 60D8
D8B2 614D
D8B3 6115
D8B4 6106
D8B5 60F6
D8B6 60F7
D8B7 6100
D8B8 60F4
D8B9 60FA
D8BA 6103
D8BB 6121
D8BC 60FB
D8BD 60F1
D8BE 610D
D8BF 610E
D8C0 6147
D8C1 613E
D8C2 6128
D8C3 6127
D8C4 614A
D8C5 613F
D8C6 613C
D8C7 612C
D8C8 6134
D8C9 613D
D8CA 6142
D8CB 6144
D8CC 6173
D8CD 6177
D8CE 6158
D8CF 6159
D8D0 615A
D8D1 616B
D8D2 6174
D8D3 616F
D8D4 6165
D8D5 6171
D8D6 615F
D8D7 615D
D8D8 6153
D8D9 6175
D8DA 6199
D8DB 6196
D8DC 6187
D8DD 61AC
D8DE 6194
D8DF 619A
D8E0 618A
D8E1 6191
D8E2 61AB
D8E3 61AE
D8E4 61CC
D8E5 61CA
D8E6 61C9
D8E7 61F7
D8E8 61C8
D8E9 61C3
D8EA 61C6
D8EB 61BA
D8EC 61CB
D8ED 7F79
D8EE 61CD
D8EF 61E6
D8F0 61E3
D8F1 61F6
D8F2 61FA
D8F3 61F4
D8F4 61FF
D8F5 61FD
D8F6 61FC
D8F7 61FE
D8F8 6200
D8F9 6208
D8FA 6209
D8FB 620D
D8FC 620C
D8FD 6214
D8FE 621B
D9A1 621E
D9A2 6221
D9A3 622A
D9A4 622E
D9A5 6230
D9A6 6232
D9A7 6233
D9A8 6241
D9A9 624E
D9AA 625E
D9AB 6263
D9AC 625B
D9AD 6260
D9AE 6268
D9AF 627C
D9B0 6282
D9B1 6289
D9B2 627E
D9B3 6292
D9B4 6293
D9B5 6296
D9B6 62D4
D9B7 6283
D9B8 6294
D9B9 62D7
D9BA 62D1
D9BB 62BB
D9BC 62CF
D9BD 62FF
D9BE 62C6
D9BF 64D4
D9C0 62C8
D9C1 62DC
D9C2 62CC
D9C3 62CA
D9C4 62C2
D9C5 62C7
D9C6 629B
D9C7 62C9
D9C8 630C
D9C9 62EE
D9CA 62F1
D9CB 6327
D9CC 6302
D9CD 6308
D9CE 62EF
D9CF 62F5
D9D0 6350
D9D1 633E
D9D2 634D
D9D3 641C
D9D4 634F
D9D5 6396
D9D6 638E
D9D7 6380
D9D8 63AB
D9D9 6376
D9DA 63A3
D9DB 638F
D9DC 6389
D9DD 639F
D9DE 63B5
D9DF 636B
D9E0 6369
D9E1 63BE
D9E2 63E9
D9E3 63C0
D9E4 63C6
D9E5 63E3
D9E6 63C9
D9E7 63D2
D9E8 63F6
D9E9 63C4
D9EA 6416
D9EB 6434
D9EC 6406
D9ED 6413
D9EE 6426
D9EF 6436
D9F0 651D
D9F1 6417
D9F2 6428
D9F3 640F
D9F4 6467
D9F5 646F
D9F6 6476
D9F7 644E
D9F8 652A
D9F9 6495
D9FA 6493
D9FB 64A5
D9FC 64A9
D9FD 6488
D9FE 64BC
DAA1 64DA
DAA2 64D2
DAA3 64C5
DAA4 64C7
DAA5 64BB
DAA6 64D8
DAA7 64C2
DAA8 64F1
DAA9 64E7
DAAA 8209
DAAB 64E0
DAAC 64E1
DAAD 62AC
DAAE 64E3
DAAF 64EF
DAB0 652C
DAB1 64F6
DAB2 64F4
DAB3 64F2
DAB4 64FA
DAB5 6500
DAB6 64FD
DAB7 6518
DAB8 651C
DAB9 6505
DABA 6524
DABB 6523
DABC 652B
DABD 6534
DABE 6535
DABF 6537
DAC0 6536
DAC1 6538
DAC2 754B
DAC3 6548
DAC4 6556
DAC5 6555
DAC6 654D
DAC7 6558
DAC8 655E
DAC9 655D
DACA 6572
DACB 6578
DACC 6582
DACD 6583
DACE 8B8A
DACF 659B
DAD0 659F
DAD1 65AB
DAD2 65B7
DAD3 65C3
DAD4 65C6
DAD5 65C1
DAD6 65C4
DAD7 65CC
DAD8 65D2
DAD9 65DB
DADA 65D9
DADB 65E0
DADC 65E1
DADD 65F1
DADE 6772
DADF 660A
DAE0 6603
DAE1 65FB
DAE2 6773
DAE3 6635
DAE4 6636
DAE5 6634
DAE6 661C
DAE7 664F
DAE8 6644
DAE9 6649
DAEA 6641
DAEB 665E
DAEC 665D
DAED 6664
DAEE 6667
DAEF 6668
DAF0 665F
DAF1 6662
DAF2 6670
DAF3 6683
DAF4 6688
DAF5 668E
DAF6 6689
DAF7 6684
DAF8 6698
DAF9 669D
DAFA 66C1
DAFB 66B9
DAFC 66C9
DAFD 66BE
DAFE 66BC
DBA1 66C4
DBA2 66B8
DBA3 66D6
DBA4 66DA
DBA5 66E0
DBA6 663F
DBA7 66E6
DBA8 66E9
DBA9 66F0
DBAA 66F5
DBAB 66F7
DBAC 670F
DBAD 6716
DBAE 671E
DBAF 6726
DBB0 6727
DBB1 9738
DBB2 672E
DBB3 673F
DBB4 6736
DBB5 6741
DBB6 6738
DBB7 6737
DBB8 6746
DBB9 675E
DBBA 6760
DBBB 6759
DBBC 6763
DBBD 6764
DBBE 6789
DBBF 6770
DBC0 67A9
DBC1 677C
DBC2 676A
DBC3 678C
DBC4 678B
DBC5 67A6
DBC6 67A1
DBC7 6785
DBC8 67B7
DBC9 67EF
DBCA 67B4
DBCB 67EC
DBCC 67B3
DBCD 67E9
DBCE 67B8
DBCF 67E4
DBD0 67DE
DBD1 67DD
DBD2 67E2
DBD3 67EE
DBD4 67B9
DBD5 67CE
DBD6 67C6
DBD7 67E7
DBD8 6A9C
DBD9 681E
DBDA 6846
DBDB 6829
DBDC 6840
DBDD 684D
DBDE 6832
DBDF 684E
DBE0 68B3
DBE1 682B
DBE2 6859
DBE3 6863
DBE4 6877
DBE5 687F
DBE6 689F
DBE7 688F
DBE8 68AD
DBE9 6894
DBEA 689D
DBEB 689B
DBEC 6883
DBED 6AAE
DBEE 68B9
DBEF 6874
DBF0 68B5
DBF1 68A0
DBF2 68BA
DBF3 690F
DBF4 688D
DBF5 687E
DBF6 6901
DBF7 68CA
DBF8 6908
DBF9 68D8
DBFA 6922
DBFB 6926
DBFC 68E1
DBFD 690C
DBFE 68CD
DCA1 68D4
DCA2 68E7
DCA3 68D5
DCA4 6936
DCA5 6912
DCA6 6904
DCA7 68D7
DCA8 68E3
DCA9 6925
DCAA 68F9
DCAB 68E0
DCAC 68EF
DCAD 6928
DCAE 692A
DCAF 691A
DCB0 6923
DCB1 6921
DCB2 68C6
DCB3 6979
DCB4 6977
DCB5 695C
DCB6 6978
DCB7 696B
DCB8 6954
DCB9 697E
DCBA 696E
DCBB 6939
DCBC 6974
DCBD 693D
DCBE 6959
DCBF 6930
DCC0 6961
DCC1 695E
DCC2 695D
DCC3 6981
DCC4 696A
DCC5 69B2
DCC6 69AE
DCC7 69D0
DCC8 69BF
DCC9 69C1
DCCA 69D3
DCCB 69BE
DCCC 69CE
DCCD 5BE8
DCCE 69CA
DCCF 69DD
DCD0 69BB
DCD1 69C3
DCD2 69A7
DCD3 6A2E
DCD4 6991
DCD5 69A0
DCD6 699C
DCD7 6995
DCD8 69B4
DCD9 69DE
DCDA 69E8
DCDB 6A02
DCDC 6A1B
DCDD 69FF
DCDE 6B0A
DCDF 69F9
DCE0 69F2
DCE1 69E7
DCE2 6A05
DCE3 69B1
DCE4 6A1E
DCE5 69ED
DCE6 6A14
DCE7 69EB
DCE8 6A0A
DCE9 6A12
DCEA 6AC1
DCEB 6A23
DCEC 6A13
DCED 6A44
DCEE 6A0C
DCEF 6A72
DCF0 6A36
DCF1 6A78
DCF2 6A47
DCF3 6A62
DCF4 6A59
DCF5 6A66
DCF6 6A48
DCF7 6A38
DCF8 6A22
DCF9 6A90
DCFA 6A8D
DCFB 6AA0
DCFC 6A84
DCFD 6AA2
DCFE 6AA3
DDA1 6A97
DDA2 8617
DDA3 6ABB
DDA4 6AC3
DDA5 6AC2
DDA6 6AB8
DDA7 6AB3
DDA8 6AAC
DDA9 6ADE
DDAA 6AD1
DDAB 6ADF
DDAC 6AAA
DDAD 6ADA
DDAE 6AEA
DDAF 6AFB
DDB0 6B05
DDB1 8616
DDB2 6AFA
DDB3 6B12
DDB4 6B16
DDB5 9B31
DDB6 6B1F
DDB7 6B38
DDB8 6B37
DDB9 76DC
DDBA 6B39
DDBB 98EE
DDBC 6B47
DDBD 6B43
DDBE 6B49
DDBF 6B50
DDC0 6B59
DDC1 6B54
DDC2 6B5B
DDC3 6B5F
DDC4 6B61
DDC5 6B78
DDC6 6B79
DDC7 6B7F
DDC8 6B80
DDC9 6B84
DDCA 6B83
DDCB 6B8D
DDCC 6B98
DDCD 6B95
DDCE 6B9E
DDCF 6BA4
DDD0 6BAA
DDD1 6BAB
DDD2 6BAF
DDD3 6BB2
DDD4 6BB1
DDD5 6BB3
DDD6 6BB7
DDD7 6BBC
DDD8 6BC6
DDD9 6BCB
DDDA 6BD3
DDDB 6BDF
DDDC 6BEC
DDDD 6BEB
DDDE 6BF3
DDDF 6BEF
DDE0 9EBE
DDE1 6C08
DDE2 6C13
DDE3 6C14
DDE4 6C1B
DDE5 6C24
DDE6 6C23
DDE7 6C5E
DDE8 6C55
DDE9 6C62
DDEA 6C6A
DDEB 6C82
DDEC 6C8D
DDED 6C9A
DDEE 6C81
DDEF 6C9B
DDF0 6C7E
DDF1 6C68
DDF2 6C73
DDF3 6C92
DDF4 6C90
DDF5 6CC4
DDF6 6CF1
DDF7 6CD3
DDF8 6CBD
DDF9 6CD7
DDFA 6CC5
DDFB 6CDD
DDFC 6CAE
DDFD 6CB1
DDFE 6CBE
DEA1 6CBA
DEA2 6CDB
DEA3 6CEF
DEA4 6CD9
DEA5 6CEA
DEA6 6D1F
DEA7 884D
DEA8 6D36
DEA9 6D2B
DEAA 6D3D
DEAB 6D38
DEAC 6D19
DEAD 6D35
DEAE 6D33
DEAF 6D12
DEB0 6D0C
DEB1 6D63
DEB2 6D93
DEB3 6D64
DEB4 6D5A
DEB5 6D79
DEB6 6D59
DEB7 6D8E
DEB8 6D95
DEB9 6FE4
DEBA 6D85
DEBB 6DF9
DEBC 6E15
DEBD 6E0A
DEBE 6DB5
DEBF 6DC7
DEC0 6DE6
DEC1 6DB8
DEC2 6DC6
DEC3 6DEC
DEC4 6DDE
DEC5 6DCC
DEC6 6DE8
DEC7 6DD2
DEC8 6DC5
DEC9 6DFA
DECA 6DD9
DECB 6DE4
DECC 6DD5
DECD 6DEA
DECE 6DEE
DECF 6E2D
DED0 6E6E
DED1 6E2E
DED2 6E19
DED3 6E72
DED4 6E5F
DED5 6E3E
DED6 6E23
DED7 6E6B
DED8 6E2B
DED9 6E76
DEDA 6E4D
DEDB 6E1F
DEDC 6E43
DEDD 6E3A
DEDE 6E4E
DEDF 6E24
DEE0 6EFF
DEE1 6E1D
DEE2 6E38
DEE3 6E82
DEE4 6EAA
DEE5 6E98
DEE6 6EC9
DEE7 6EB7
DEE8 6ED3
DEE9 6EBD
DEEA 6EAF
DEEB 6EC4
DEEC 6EB2
DEED 6ED4
DEEE 6ED5
DEEF 6E8F
DEF0 6EA5
DEF1 6EC2
DEF2 6E9F
DEF3 6F41
DEF4 6F11
DEF5 704C
DEF6 6EEC
DEF7 6EF8
DEF8 6EFE
DEF9 6F3F
DEFA 6EF2
DEFB 6F31
DEFC 6EEF
DEFD 6F32
DEFE 6ECC
DFA1 6F3E
DFA2 6F13
DFA3 6EF7
DFA4 6F86
DFA5 6F7A
DFA6 6F78
DFA7 6F81
DFA8 6F80
DFA9 6F6F
DFAA 6F5B
DFAB 6FF3
DFAC 6F6D
DFAD 6F82
DFAE 6F7C
DFAF 6F58
DFB0 6F8E
DFB1 6F91
DFB2 6FC2
DFB3 6F66
DFB4 6FB3
DFB5 6FA3
DFB6 6FA1
DFB7 6FA4
DFB8 6FB9
DFB9 6FC6
DFBA 6FAA
DFBB 6FDF
DFBC 6FD5
DFBD 6FEC
DFBE 6FD4
DFBF 6FD8
DFC0 6FF1
DFC1 6FEE
DFC2 6FDB
DFC3 7009
DFC4 700B
DFC5 6FFA
DFC6 7011
DFC7 7001
DFC8 700F
DFC9 6FFE
DFCA 701B
DFCB 701A
DFCC 6F74
DFCD 701D
DFCE 7018
DFCF 701F
DFD0 7030
DFD1 703E
DFD2 7032
DFD3 7051
DFD4 7063
DFD5 7099
DFD6 7092
DFD7 70AF
DFD8 70F1
DFD9 70AC
DFDA 70B8
DFDB 70B3
DFDC 70AE
DFDD 70DF
DFDE 70CB
DFDF 70DD
DFE0 70D9
DFE1 7109
DFE2 70FD
DFE3 711C
DFE4 7119
DFE5 7165
DFE6 7155
DFE7 7188
DFE8 7166
DFE9 7162
DFEA 714C
DFEB 7156
DFEC 716C
DFED 718F
DFEE 71FB
DFEF 7184
DFF0 7195
DFF1 71A8
DFF2 71AC
DFF3 71D7
DFF4 71B9
DFF5 71BE
DFF6 71D2
DFF7 71C9
DFF8 71D4
DFF9 71CE
DFFA 71E0
DFFB 71EC
DFFC 71E7
DFFD 71F5
DFFE 71FC
E0A1 71F9
E0A2 71FF
E0A3 720D
E0A4 7210
E0A5 721B
E0A6 7228
E0A7 722D
E0A8 722C
E0A9 7230
E0AA 7232
E0AB 723B
E0AC 723C
E0AD 723F
E0AE 7240
E0AF 7246
E0B0 724B
E0B1 7258
E0B2 7274
E0B3 727E
E0B4 7282
E0B5 7281
E0B6 7287
E0B7 7292
E0B8 7296
E0B9 72A2
E0BA 72A7
E0BB 72B9
E0BC 72B2
E0BD 72C3
E0BE 72C6
E0BF 72C4
E0C0 72CE
E0C1 72D2
E0C2 72E2
E0C3 72E0
E0C4 72E1
E0C5 72F9
E0C6 72F7
E0C7 500F
E0C8 7317
E0C9 730A
E0CA 731C
E0CB 7316
E0CC 731D
E0CD 7334
E0CE 732F
E0CF 7329
E0D0 7325
E0D1 733E
E0D2 734E
E0D3 734F
E0D4 9ED8
E0D5 7357
E0D6 736A
E0D7 7368
E0D8 7370
E0D9 7378
E0DA 7375
E0DB 737B
E0DC 737A
E0DD 73C8
E0DE 73B3
E0DF 73CE
E0E0 73BB
E0E1 73C0
E0E2 73E5
E0E3 73EE
E0E4 73DE
E0E5 74A2
E0E6 7405
E0E7 746F
E0E8 7425
E0E9 73F8
E0EA 7432
E0EB 743A
E0EC 7455
E0ED 743F
E0EE 745F
E0EF 7459
E0F0 7441
E0F1 745C
E0F2 7469
E0F3 7470
E0F4 7463
E0F5 746A
E0F6 7476
E0F7 747E
E0F8 748B
E0F9 749E
E0FA 74A7
E0FB 74CA
E0FC 74CF
E0FD 74D4
E0FE 73F1
E1A1 74E0
E1A2 74E3
E1A3 74E7
E1A4 74E9
E1A5 74EE
E1A6 74F2
E1A7 74F0
E1A8 74F1
E1A9 74F8
E1AA 74F7
E1AB 7504
E1AC 7503
E1AD 7505
E1AE 750C
E1AF 750E
E1B0 750D
E1B1 7515
E1B2 7513
E1B3 751E
E1B4 7526
E1B5 752C
E1B6 753C
E1B7 7544
E1B8 754D
E1B9 754A
E1BA 7549
E1BB 755B
E1BC 7546
E1BD 755A
E1BE 7569
E1BF 7564
E1C0 7567
E1C1 756B
E1C2 756D
E1C3 7578
E1C4 7576
E1C5 7586
E1C6 7587
E1C7 7574
E1C8 758A
E1C9 7589
E1CA 7582
E1CB 7594
E1CC 759A
E1CD 759D
E1CE 75A5
E1CF 75A3
E1D0 75C2
E1D1 75B3
E1D2 75C3
E1D3 75B5
E1D4 75BD
E1D5 75B8
E1D6 75BC
E1D7 75B1
E1D8 75CD
E1D9 75CA
E1DA 75D2
E1DB 75D9
E1DC 75E3
E1DD 75DE
E1DE 75FE
E1DF 75FF
E1E0 75FC
E1E1 7601
E1E2 75F0
E1E3 75FA
E1E4 75F2
E1E5 75F3
E1E6 760B
E1E7 760D
E1E8 7609
E1E9 761F
E1EA 7627
E1EB 7620
E1EC 7621
E1ED 7622
E1EE 7624
E1EF 7634
E1F0 7630
E1F1 763B
E1F2 7647
E1F3 7648
E1F4 7646
E1F5 765C
E1F6 7658
E1F7 7661
E1F8 7662
E1F9 7668
E1FA 7669
E1FB 766A
E1FC 7667
E1FD 766C
E1FE 7670
E2A1 7672
E2A2 7676
E2A3 7678
E2A4 767C
E2A5 7680
E2A6 7683
E2A7 7688
E2A8 768B
E2A9 768E
E2AA 7696
E2AB 7693
E2AC 7699
E2AD 769A
E2AE 76B0
E2AF 76B4
E2B0 76B8
E2B1 76B9
E2B2 76BA
E2B3 76C2
E2B4 76CD
E2B5 76D6
E2B6 76D2
E2B7 76DE
E2B8 76E1
E2B9 76E5
E2BA 76E7
E2BB 76EA
E2BC 862F
E2BD 76FB
E2BE 7708
E2BF 7707
E2C0 7704
E2C1 7729
E2C2 7724
E2C3 771E
E2C4 7725
E2C5 7726
E2C6 771B
E2C7 7737
E2C8 7738
E2C9 7747
E2CA 775A
E2CB 7768
E2CC 776B
E2CD 775B
E2CE 7765
E2CF 777F
E2D0 777E
E2D1 7779
E2D2 778E
E2D3 778B
E2D4 7791
E2D5 77A0
E2D6 779E
E2D7 77B0
E2D8 77B6
E2D9 77B9
E2DA 77BF
E2DB 77BC
E2DC 77BD
E2DD 77BB
E2DE 77C7
E2DF 77CD
E2E0 77D7
E2E1 77DA
E2E2 77DC
E2E3 77E3
E2E4 77EE
E2E5 77FC
E2E6 780C
E2E7 7812
E2E8 7926
E2E9 7820
E2EA 792A
E2EB 7845
E2EC 788E
E2ED 7874
E2EE 7886
E2EF 787C
E2F0 789A
E2F1 788C
E2F2 78A3
E2F3 78B5
E2F4 78AA
E2F5 78AF
E2F6 78D1
E2F7 78C6
E2F8 78CB
E2F9 78D4
E2FA 78BE
E2FB 78BC
E2FC 78C5
E2FD 78CA
E2FE 78EC
E3A1 78E7
E3A2 78DA
E3A3 78FD
E3A4 78F4
E3A5 7907
E3A6 7912
E3A7 7911
E3A8 7919
E3A9 792C
E3AA 792B
E3AB 7940
E3AC 7960
E3AD 7957
E3AE 795F
E3AF 795A
E3B0 7955
E3B1 7953
E3B2 797A
E3B3 797F
E3B4 798A
E3B5 799D
E3B6 79A7
E3B7 9F4B
E3B8 79AA
E3B9 79AE
E3BA 79B3
E3BB 79B9
E3BC 79BA
E3BD 79C9
E3BE 79D5
E3BF 79E7
E3C0 79EC
E3C1 79E1
E3C2 79E3
E3C3 7A08
E3C4 7A0D
E3C5 7A18
E3C6 7A19
E3C7 7A20
E3C8 7A1F
E3C9 7980
E3CA 7A31
E3CB 7A3B
E3CC 7A3E
E3CD 7A37
E3CE 7A43
E3CF 7A57
E3D0 7A49
E3D1 7A61
E3D2 7A62
E3D3 7A69
E3D4 9F9D
E3D5 7A70
E3D6 7A79
E3D7 7A7D
E3D8 7A88
E3D9 7A97
E3DA 7A95
E3DB 7A98
E3DC 7A96
E3DD 7AA9
E3DE 7AC8
E3DF 7AB0
E3E0 7AB6
E3E1 7AC5
E3E2 7AC4
E3E3 7ABF
E3E4 9083
E3E5 7AC7
E3E6 7ACA
E3E7 7ACD
E3E8 7ACF
E3E9 7AD5
E3EA 7AD3
E3EB 7AD9
E3EC 7ADA
E3ED 7ADD
E3EE 7AE1
E3EF 7AE2
E3F0 7AE6
E3F1 7AED
E3F2 7AF0
E3F3 7B02
E3F4 7B0F
E3F5 7B0A
E3F6 7B06
E3F7 7B33
E3F8 7B18
E3F9 7B19
E3FA 7B1E
E3FB 7B35
E3FC 7B28
E3FD 7B36
E3FE 7B50
E4A1 7B7A
E4A2 7B04
E4A3 7B4D
E4A4 7B0B
E4A5 7B4C
E4A6 7B45
E4A7 7B75
E4A8 7B65
E4A9 7B74
E4AA 7B67
E4AB 7B70
E4AC 7B71
E4AD 7B6C
E4AE 7B6E
E4AF 7B9D
E4B0 7B98
E4B1 7B9F
E4B2 7B8D
E4B3 7B9C
E4B4 7B9A
E4B5 7B8B
E4B6 7B92
E4B7 7B8F
E4B8 7B5D
E4B9 7B99
E4BA 7BCB
E4BB 7BC1
E4BC 7BCC
E4BD 7BCF
E4BE 7BB4
E4BF 7BC6
E4C0 7BDD
E4C1 7BE9
E4C2 7C11
E4C3 7C14
E4C4 7BE6
E4C5 7BE5
E4C6 7C60
E4C7 7C00
E4C8 7C07
E4C9 7C13
E4CA 7BF3
E4CB 7BF7
E4CC 7C17
E4CD 7C0D
E4CE 7BF6
E4CF 7C23
E4D0 7C27
E4D1 7C2A
E4D2 7C1F
E4D3 7C37
E4D4 7C2B
E4D5 7C3D
E4D6 7C4C
E4D7 7C43
E4D8 7C54
E4D9 7C4F
E4DA 7C40
E4DB 7C50
E4DC 7C58
E4DD 7C5F
E4DE 7C64
E4DF 7C56
E4E0 7C65
E4E1 7C6C
E4E2 7C75
E4E3 7C83
E4E4 7C90
E4E5 7CA4
E4E6 7CAD
E4E7 7CA2
E4E8 7CAB
E4E9 7CA1
E4EA 7CA8
E4EB 7CB3
E4EC 7CB2
E4ED 7CB1
E4EE 7CAE
E4EF 7CB9
E4F0 7CBD
E4F1 7CC0
E4F2 7CC5
E4F3 7CC2
E4F4 7CD8
E4F5 7CD2
E4F6 7CDC
E4F7 7CE2
E4F8 9B3B
E4F9 7CEF
E4FA 7CF2
E4FB 7CF4
E4FC 7CF6
E4FD 7CFA
E4FE 7D06
E5A1 7D02
E5A2 7D1C
E5A3 7D15
E5A4 7D0A
E5A5 7D45
E5A6 7D4B
E5A7 7D2E
E5A8 7D32
E5A9 7D3F
E5AA 7D35
E5AB 7D46
E5AC 7D73
E5AD 7D56
E5AE 7D4E
E5AF 7D72
E5B0 7D68
E5B1 7D6E
E5B2 7D4F
E5B3 7D63
E5B4 7D93
E5B5 7D89
E5B6 7D5B
E5B7 7D8F
E5B8 7D7D
E5B9 7D9B
E5BA 7DBA
E5BB 7DAE
E5BC 7DA3
E5BD 7DB5
E5BE 7DC7
E5BF 7DBD
E5C0 7DAB
E5C1 7E3D
E5C2 7DA2
E5C3 7DAF
E5C4 7DDC
E5C5 7DB8
E5C6 7D9F
E5C7 7DB0
E5C8 7DD8
E5C9 7DDD
E5CA 7DE4
E5CB 7DDE
E5CC 7DFB
E5CD 7DF2
E5CE 7DE1
E5CF 7E05
E5D0 7E0A
E5D1 7E23
E5D2 7E21
E5D3 7E12
E5D4 7E31
E5D5 7E1F
E5D6 7E09
E5D7 7E0B
E5D8 7E22
E5D9 7E46
E5DA 7E66
E5DB 7E3B
E5DC 7E35
E5DD 7E39
E5DE 7E43
E5DF 7E37
E5E0 7E32
E5E1 7E3A
E5E2 7E67
E5E3 7E5D
E5E4 7E56
E5E5 7E5E
E5E6 7E59
E5E7 7E5A
E5E8 7E79
E5E9 7E6A
E5EA 7E69
E5EB 7E7C
E5EC 7E7B
E5ED 7E83
E5EE 7DD5
E5EF 7E7D
E5F0 8FAE
E5F1 7E7F
E5F2 7E88
E5F3 7E89
E5F4 7E8C
E5F5 7E92
E5F6 7E90
E5F7 7E93
E5F8 7E94
E5F9 7E96
E5FA 7E8E
E5FB 7E9B
E5FC 7E9C
E5FD 7F38
E5FE 7F3A
E6A1 7F45
E6A2 7F4C
E6A3 7F4D
E6A4 7F4E
E6A5 7F50
E6A6 7F51
E6A7 7F55
E6A8 7F54
E6A9 7F58
E6AA 7F5F
E6AB 7F60
E6AC 7F68
E6AD 7F69
E6AE 7F67
E6AF 7F78
E6B0 7F82
E6B1 7F86
E6B2 7F83
E6B3 7F88
E6B4 7F87
E6B5 7F8C
E6B6 7F94
E6B7 7F9E
E6B8 7F9D
E6B9 7F9A
E6BA 7FA3
E6BB 7FAF
E6BC 7FB2
E6BD 7FB9
E6BE 7FAE
E6BF 7FB6
E6C0 7FB8
E6C1 8B71
E6C2 7FC5
E6C3 7FC6
E6C4 7FCA
E6C5 7FD5
E6C6 7FD4
E6C7 7FE1
E6C8 7FE6
E6C9 7FE9
E6CA 7FF3
E6CB 7FF9
E6CC 98DC
E6CD 8006
E6CE 8004
E6CF 800B
E6D0 8012
E6D1 8018
E6D2 8019
E6D3 801C
E6D4 8021
E6D5 8028
E6D6 803F
E6D7 803B
E6D8 804A
E6D9 8046
E6DA 8052
E6DB 8058
E6DC 805A
E6DD 805F
E6DE 8062
E6DF 8068
E6E0 8073
E6E1 8072
E6E2 8070
E6E3 8076
E6E4 8079
E6E5 807D
E6E6 807F
E6E7 8084
E6E8 8086
E6E9 8085
E6EA 809B
E6EB 8093
E6EC 809A
E6ED 80AD
E6EE 5190
E6EF 80AC
E6F0 80DB
E6F1 80E5
E6F2 80D9
E6F3 80DD
E6F4 80C4
E6F5 80DA
E6F6 80D6
E6F7 8109
E6F8 80EF
E6F9 80F1
E6FA 811B
E6FB 8129
E6FC 8123
E6FD 812F
E6FE 814B
E7A1 968B
E7A2 8146
E7A3 813E
E7A4 8153
E7A5 8151
E7A6 80FC
E7A7 8171
E7A8 816E
E7A9 8165
E7AA 8166
E7AB 8174
E7AC 8183
E7AD 8188
E7AE 818A
E7AF 8180
E7B0 8182
E7B1 81A0
E7B2 8195
E7B3 81A4
E7B4 81A3
E7B5 815F
E7B6 8193
E7B7 81A9
E7B8 81B0
E7B9 81B5
E7BA 81BE
E7BB 81B8
E7BC 81BD
E7BD 81C0
E7BE 81C2
E7BF 81BA
E7C0 81C9
E7C1 81CD
E7C2 81D1
E7C3 81D9
E7C4 81D8
E7C5 81C8
E7C6 81DA
E7C7 81DF
E7C8 81E0
E7C9 81E7
E7CA 81FA
E7CB 81FB
E7CC 81FE
E7CD 8201
E7CE 8202
E7CF 8205
E7D0 8207
E7D1 820A
E7D2 820D
E7D3 8210
E7D4 8216
E7D5 8229
E7D6 822B
E7D7 8238
E7D8 8233
E7D9 8240
E7DA 8259
E7DB 8258
E7DC 825D
E7DD 825A
E7DE 825F
E7DF 8264
E7E0 8262
E7E1 8268
E7E2 826A
E7E3 826B
E7E4 822E
E7E5 8271
E7E6 8277
E7E7 8278
E7E8 827E
E7E9 828D
E7EA 8292
E7EB 82AB
E7EC 829F
E7ED 82BB
E7EE 82AC
E7EF 82E1
E7F0 82E3
E7F1 82DF
E7F2 82D2
E7F3 82F4
E7F4 82F3
E7F5 82FA
E7F6 8393
E7F7 8303
E7F8 82FB
E7F9 82F9
E7FA 82DE
E7FB 8306
E7FC 82DC
E7FD 8309
E7FE 82D9
E8A1 8335
E8A2 8334
E8A3 8316
E8A4 8332
E8A5 8331
E8A6 8340
E8A7 8339
E8A8 8350
E8A9 8345
E8AA 832F
E8AB 832B
E8AC 8317
E8AD 8318
E8AE 8385
E8AF 839A
E8B0 83AA
E8B1 839F
E8B2 83A2
E8B3 8396
E8B4 8323
E8B5 838E
E8B6 8387
E8B7 838A
E8B8 837C
E8B9 83B5
E8BA 8373
E8BB 8375
E8BC 83A0
E8BD 8389
E8BE 83A8
E8BF 83F4
E8C0 8413
E8C1 83EB
E8C2 83CE
E8C3 83FD
E8C4 8403
E8C5 83D8
E8C6 840B
E8C7 83C1
E8C8 83F7
E8C9 8407
E8CA 83E0
E8CB 83F2
E8CC 840D
E8CD 8422
E8CE 8420
E8CF 83BD
E8D0 8438
E8D1 8506
E8D2 83FB
E8D3 846D
E8D4 842A
E8D5 843C
E8D6 855A
E8D7 8484
E8D8 8477
E8D9 846B
E8DA 84AD
E8DB 846E
E8DC 8482
E8DD 8469
E8DE 8446
E8DF 842C
E8E0 846F
E8E1 8479
E8E2 8435
E8E3 84CA
E8E4 8462
E8E5 84B9
E8E6 84BF
E8E7 849F
E8E8 84D9
E8E9 84CD
E8EA 84BB
E8EB 84DA
E8EC 84D0
E8ED 84C1
E8EE 84C6
E8EF 84D6
E8F0 84A1
E8F1 8521
E8F2 84FF
E8F3 84F4
E8F4 8517
E8F5 8518
E8F6 852C
E8F7 851F
E8F8 8515
E8F9 8514
E8FA 84FC
E8FB 8540
E8FC 8563
E8FD 8558
E8FE 8548
E9A1 8541
E9A2 8602
E9A3 854B
E9A4 8555
E9A5 8580
E9A6 85A4
E9A7 8588
E9A8 8591
E9A9 858A
E9AA 85A8
E9AB 856D
E9AC 8594
E9AD 859B
E9AE 85EA
E9AF 8587
E9B0 859C
E9B1 8577
E9B2 857E
E9B3 8590
E9B4 85C9
E9B5 85BA
E9B6 85CF
E9B7 85B9
E9B8 85D0
E9B9 85D5
E9BA 85DD
E9BB 85E5
E9BC 85DC
E9BD 85F9
E9BE 860A
E9BF 8613
E9C0 860B
E9C1 85FE
E9C2 85FA
E9C3 8606
E9C4 8622
E9C5 861A
E9C6 8630
E9C7 863F
E9C8 864D
E9C9 4E55
E9CA 8654
E9CB 865F
E9CC 8667
E9CD 8671
E9CE 8693
E9CF 86A3
E9D0 86A9
E9D1 86AA
E9D2 868B
E9D3 868C
E9D4 86B6
E9D5 86AF
E9D6 86C4
E9D7 86C6
E9D8 86B0
E9D9 86C9
E9DA 8823
E9DB 86AB
E9DC 86D4
E9DD 86DE
E9DE 86E9
E9DF 86EC
E9E0 86DF
E9E1 86DB
E9E2 86EF
E9E3 8712
E9E4 8706
E9E5 8708
E9E6 8700
E9E7 8703
E9E8 86FB
E9E9 8711
E9EA 8709
E9EB 870D
E9EC 86F9
E9ED 870A
E9EE 8734
E9EF 873F
E9F0 8737
E9F1 873B
E9F2 8725
E9F3 8729
E9F4 871A
E9F5 8760
E9F6 875F
E9F7 8778
E9F8 874C
E9F9 874E
E9FA 8774
E9FB 8757
E9FC 8768
E9FD 876E
E9FE 8759
EAA1 8753
EAA2 8763
EAA3 876A
EAA4 8805
EAA5 87A2
EAA6 879F
EAA7 8782
EAA8 87AF
EAA9 87CB
EAAA 87BD
EAAB 87C0
EAAC 87D0
EAAD 96D6
EAAE 87AB
EAAF 87C4
EAB0 87B3
EAB1 87C7
EAB2 87C6
EAB3 87BB
EAB4 87EF
EAB5 87F2
EAB6 87E0
EAB7 880F
EAB8 880D
EAB9 87FE
EABA 87F6
EABB 87F7
EABC 880E
EABD 87D2
EABE 8811
EABF 8816
EAC0 8815
EAC1 8822
EAC2 8821
EAC3 8831
EAC4 8836
EAC5 8839
EAC6 8827
EAC7 883B
EAC8 8844
EAC9 8842
EACA 8852
EACB 8859
EACC 885E
EACD 8862
EACE 886B
EACF 8881
EAD0 887E
EAD1 889E
EAD2 8875
EAD3 887D
EAD4 88B5
EAD5 8872
EAD6 8882
EAD7 8897
EAD8 8892
EAD9 88AE
EADA 8899
EADB 88A2
EADC 888D
EADD 88A4
EADE 88B0
EADF 88BF
EAE0 88B1
EAE1 88C3
EAE2 88C4
EAE3 88D4
EAE4 88D8
EAE5 88D9
EAE6 88DD
EAE7 88F9
EAE8 8902
EAE9 88FC
EAEA 88F4
EAEB 88E8
EAEC 88F2
EAED 8904
EAEE 890C
EAEF 890A
EAF0 8913
EAF1 8943
EAF2 891E
EAF3 8925
EAF4 892A
EAF5 892B
EAF6 8941
EAF7 8944
EAF8 893B
EAF9 8936
EAFA 8938
EAFB 894C
EAFC 891D
EAFD 8960
EAFE 895E
EBA1 8966
EBA2 8964
EBA3 896D
EBA4 896A
EBA5 896F
EBA6 8974
EBA7 8977
EBA8 897E
EBA9 8983
EBAA 8988
EBAB 898A
EBAC 8993
EBAD 8998
EBAE 89A1
EBAF 89A9
EBB0 89A6
EBB1 89AC
EBB2 89AF
EBB3 89B2
EBB4 89BA
EBB5 89BD
EBB6 89BF
EBB7 89C0
EBB8 89DA
EBB9 89DC
EBBA 89DD
EBBB 89E7
EBBC 89F4
EBBD 89F8
EBBE 8A03
EBBF 8A16
EBC0 8A10
EBC1 8A0C
EBC2 8A1B
EBC3 8A1D
EBC4 8A25
EBC5 8A36
EBC6 8A41
EBC7 8A5B
EBC8 8A52
EBC9 8A46
EBCA 8A48
EBCB 8A7C
EBCC 8A6D
EBCD 8A6C
EBCE 8A62
EBCF 8A85
EBD0 8A82
EBD1 8A84
EBD2 8AA8
EBD3 8AA1
EBD4 8A91
EBD5 8AA5
EBD6 8AA6
EBD7 8A9A
EBD8 8AA3
EBD9 8AC4
EBDA 8ACD
EBDB 8AC2
EBDC 8ADA
EBDD 8AEB
EBDE 8AF3
EBDF 8AE7
EBE0 8AE4
EBE1 8AF1
EBE2 8B14
EBE3 8AE0
EBE4 8AE2
EBE5 8AF7
EBE6 8ADE
EBE7 8ADB
EBE8 8B0C
EBE9 8B07
EBEA 8B1A
EBEB 8AE1
EBEC 8B16
EBED 8B10
EBEE 8B17
EBEF 8B20
EBF0 8B33
EBF1 97AB
EBF2 8B26
EBF3 8B2B
EBF4 8B3E
EBF5 8B28
EBF6 8B41
EBF7 8B4C
EBF8 8B4F
EBF9 8B4E
EBFA 8B49
EBFB 8B56
EBFC 8B5B
EBFD 8B5A
EBFE 8B6B
ECA1 8B5F
ECA2 8B6C
ECA3 8B6F
ECA4 8B74
ECA5 8B7D
ECA6 8B80
ECA7 8B8C
ECA8 8B8E
ECA9 8B92
ECAA 8B93
ECAB 8B96
ECAC 8B99
ECAD 8B9A
ECAE 8C3A
ECAF 8C41
ECB0 8C3F
ECB1 8C48
ECB2 8C4C
ECB3 8C4E
ECB4 8C50
ECB5 8C55
ECB6 8C62
ECB7 8C6C
ECB8 8C78
ECB9 8C7A
ECBA 8C82
ECBB 8C89
ECBC 8C85
ECBD 8C8A
ECBE 8C8D
ECBF 8C8E
ECC0 8C94
ECC1 8C7C
ECC2 8C98
ECC3 621D
ECC4 8CAD
ECC5 8CAA
ECC6 8CBD
ECC7 8CB2
ECC8 8CB3
ECC9 8CAE
ECCA 8CB6
ECCB 8CC8
ECCC 8CC1
ECCD 8CE4
ECCE 8CE3
ECCF 8CDA
ECD0 8CFD
ECD1 8CFA
ECD2 8CFB
ECD3 8D04
ECD4 8D05
ECD5 8D0A
ECD6 8D07
ECD7 8D0F
ECD8 8D0D
ECD9 8D10
ECDA 9F4E
ECDB 8D13
ECDC 8CCD
ECDD 8D14
ECDE 8D16
ECDF 8D67
ECE0 8D6D
ECE1 8D71
ECE2 8D73
ECE3 8D81
ECE4 8D99
ECE5 8DC2
ECE6 8DBE
ECE7 8DBA
ECE8 8DCF
ECE9 8DDA
ECEA 8DD6
ECEB 8DCC
ECEC 8DDB
ECED 8DCB
ECEE 8DEA
ECEF 8DEB
ECF0 8DDF
ECF1 8DE3
ECF2 8DFC
ECF3 8E08
ECF4 8E09
ECF5 8DFF
ECF6 8E1D
ECF7 8E1E
ECF8 8E10
ECF9 8E1F
ECFA 8E42
ECFB 8E35
ECFC 8E30
ECFD 8E34
ECFE 8E4A
EDA1 8E47
EDA2 8E49
EDA3 8E4C
EDA4 8E50
EDA5 8E48
EDA6 8E59
EDA7 8E64
EDA8 8E60
EDA9 8E2A
EDAA 8E63
EDAB 8E55
EDAC 8E76
EDAD 8E72
EDAE 8E7C
EDAF 8E81
EDB0 8E87
EDB1 8E85
EDB2 8E84
EDB3 8E8B
EDB4 8E8A
EDB5 8E93
EDB6 8E91
EDB7 8E94
EDB8 8E99
EDB9 8EAA
EDBA 8EA1
EDBB 8EAC
EDBC 8EB0
EDBD 8EC6
EDBE 8EB1
EDBF 8EBE
EDC0 8EC5
EDC1 8EC8
EDC2 8ECB
EDC3 8EDB
EDC4 8EE3
EDC5 8EFC
EDC6 8EFB
EDC7 8EEB
EDC8 8EFE
EDC9 8F0A
EDCA 8F05
EDCB 8F15
EDCC 8F12
EDCD 8F19
EDCE 8F13
EDCF 8F1C
EDD0 8F1F
EDD1 8F1B
EDD2 8F0C
EDD3 8F26
EDD4 8F33
EDD5 8F3B
EDD6 8F39
EDD7 8F45
EDD8 8F42
EDD9 8F3E
EDDA 8F4C
EDDB 8F49
EDDC 8F46
EDDD 8F4E
EDDE 8F57
EDDF 8F5C
EDE0 8F62
EDE1 8F63
EDE2 8F64
EDE3 8F9C
EDE4 8F9F
EDE5 8FA3
EDE6 8FAD
EDE7 8FAF
EDE8 8FB7
EDE9 8FDA
EDEA 8FE5
EDEB 8FE2
EDEC 8FEA
EDED 8FEF
EDEE 9087
EDEF 8FF4
EDF0 9005
EDF1 8FF9
EDF2 8FFA
EDF3 9011
EDF4 9015
EDF5 9021
EDF6 900D
EDF7 901E
EDF8 9016
EDF9 900B
EDFA 9027
EDFB 9036
EDFC 9035
EDFD 9039
EDFE 8FF8
EEA1 904F
EEA2 9050
EEA3 9051
EEA4 9052
EEA5 900E
EEA6 9049
EEA7 903E
EEA8 9056
EEA9 9058
EEAA 905E
EEAB 9068
EEAC 906F
EEAD 9076
EEAE 96A8
EEAF 9072
EEB0 9082
EEB1 907D
EEB2 9081
EEB3 9080
EEB4 908A
EEB5 9089
EEB6 908F
EEB7 90A8
EEB8 90AF
EEB9 90B1
EEBA 90B5
EEBB 90E2
EEBC 90E4
EEBD 6248
EEBE 90DB
EEBF 9102
EEC0 9112
EEC1 9119
EEC2 9132
EEC3 9130
EEC4 914A
EEC5 9156
EEC6 9158
EEC7 9163
EEC8 9165
EEC9 9169
EECA 9173
EECB 9172
EECC 918B
EECD 9189
EECE 9182
EECF 91A2
EED0 91AB
EED1 91AF
EED2 91AA
EED3 91B5
EED4 91B4
EED5 91BA
EED6 91C0
EED7 91C1
EED8 91C9
EED9 91CB
EEDA 91D0
EEDB 91D6
EEDC 91DF
EEDD 91E1
EEDE 91DB
EEDF 91FC
EEE0 91F5
EEE1 91F6
EEE2 921E
EEE3 91FF
EEE4 9214
EEE5 922C
EEE6 9215
EEE7 9211
EEE8 925E
EEE9 9257
EEEA 9245
EEEB 9249
EEEC 9264
EEED 9248
EEEE 9295
EEEF 923F
EEF0 924B
EEF1 9250
EEF2 929C
EEF3 9296
EEF4 9293
EEF5 929B
EEF6 925A
EEF7 92CF
EEF8 92B9
EEF9 92B7
EEFA 92E9
EEFB 930F
EEFC 92FA
EEFD 9344
EEFE 932E
EFA1 9319
EFA2 9322
EFA3 931A
EFA4 9323
EFA5 933A
EFA6 9335
EFA7 933B
EFA8 935C
EFA9 9360
EFAA 937C
EFAB 936E
EFAC 9356
EFAD 93B0
EFAE 93AC
EFAF 93AD
EFB0 9394
EFB1 93B9
EFB2 93D6
EFB3 93D7
EFB4 93E8
EFB5 93E5
EFB6 93D8
EFB7 93C3
EFB8 93DD
EFB9 93D0
EFBA 93C8
EFBB 93E4
EFBC 941A
EFBD 9414
EFBE 9413
EFBF 9403
EFC0 9407
EFC1 9410
EFC2 9436
EFC3 942B
EFC4 9435
EFC5 9421
EFC6 943A
EFC7 9441
EFC8 9452
EFC9 9444
EFCA 945B
EFCB 9460
EFCC 9462
EFCD 945E
EFCE 946A
EFCF 9229
EFD0 9470
EFD1 9475
EFD2 9477
EFD3 947D
EFD4 945A
EFD5 947C
EFD6 947E
EFD7 9481
EFD8 947F
EFD9 9582
EFDA 9587
EFDB 958A
EFDC 9594
EFDD 9596
EFDE 9598
EFDF 9599
EFE0 95A0
EFE1 95A8
EFE2 95A7
EFE3 95AD
EFE4 95BC
EFE5 95BB
EFE6 95B9
EFE7 95BE
EFE8 95CA
EFE9 6FF6
EFEA 95C3
EFEB 95CD
EFEC 95CC
EFED 95D5
EFEE 95D4
EFEF 95D6
EFF0 95DC
EFF1 95E1
EFF2 95E5
EFF3 95E2
EFF4 9621
EFF5 9628
EFF6 962E
EFF7 962F
EFF8 9642
EFF9 964C
EFFA 964F
EFFB 964B
EFFC 9677
EFFD 965C
EFFE 965E
F0A1 965D
F0A2 965F
F0A3 9666
F0A4 9672
F0A5 966C
F0A6 968D
F0A7 9698
F0A8 9695
F0A9 9697
F0AA 96AA
F0AB 96A7
F0AC 96B1
F0AD 96B2
F0AE 96B0
F0AF 96B4
F0B0 96B6
F0B1 96B8
F0B2 96B9
F0B3 96CE
F0B4 96CB
F0B5 96C9
F0B6 96CD
F0B7 894D
F0B8 96DC
F0B9 970D
F0BA 96D5
F0BB 96F9
F0BC 9704
F0BD 9706
F0BE 9708
F0BF 9713
F0C0 970E
F0C1 9711
F0C2 970F
F0C3 9716
F0C4 9719
F0C5 9724
F0C6 972A
F0C7 9730
F0C8 9739
F0C9 973D
F0CA 973E
F0CB 9744
F0CC 9746
F0CD 9748
F0CE 9742
F0CF 9749
F0D0 975C
F0D1 9760
F0D2 9764
F0D3 9766
F0D4 9768
F0D5 52D2
F0D6 976B
F0D7 9771
F0D8 9779
F0D9 9785
F0DA 977C
F0DB 9781
F0DC 977A
F0DD 9786
F0DE 978B
F0DF 978F
F0E0 9790
F0E1 979C
F0E2 97A8
F0E3 97A6
F0E4 97A3
F0E5 97B3
F0E6 97B4
F0E7 97C3
F0E8 97C6
F0E9 97C8
F0EA 97CB
F0EB 97DC
F0EC 97ED
F0ED 9F4F
F0EE 97F2
F0EF 7ADF
F0F0 97F6
F0F1 97F5
F0F2 980F
F0F3 980C
F0F4 9838
F0F5 9824
F0F6 9821
F0F7 9837
F0F8 983D
F0F9 9846
F0FA 984F
F0FB 984B
F0FC 986B
F0FD 986F
F0FE 9870
F1A1 9871
F1A2 9874
F1A3 9873
F1A4 98AA
F1A5 98AF
F1A6 98B1
F1A7 98B6
F1A8 98C4
F1A9 98C3
F1AA 98C6
F1AB 98E9
F1AC 98EB
F1AD 9903
F1AE 9909
F1AF 9912
F1B0 9914
F1B1 9918
F1B2 9921
F1B3 991D
F1B4 991E
F1B5 9924
F1B6 9920
F1B7 992C
F1B8 992E
F1B9 993D
F1BA 993E
F1BB 9942
F1BC 9949
F1BD 9945
F1BE 9950
F1BF 994B
F1C0 9951
F1C1 9952
F1C2 994C
F1C3 9955
F1C4 9997
F1C5 9998
F1C6 99A5
F1C7 99AD
F1C8 99AE
F1C9 99BC
F1CA 99DF
F1CB 99DB
F1CC 99DD
F1CD 99D8
F1CE 99D1
F1CF 99ED
F1D0 99EE
F1D1 99F1
F1D2 99F2
F1D3 99FB
F1D4 99F8
F1D5 9A01
F1D6 9A0F
F1D7 9A05
F1D8 99E2
F1D9 9A19
F1DA 9A2B
F1DB 9A37
F1DC 9A45
F1DD 9A42
F1DE 9A40
F1DF 9A43
F1E0 9A3E
F1E1 9A55
F1E2 9A4D
F1E3 9A5B
F1E4 9A57
F1E5 9A5F
F1E6 9A62
F1E7 9A65
F1E8 9A64
F1E9 9A69
F1EA 9A6B
F1EB 9A6A
F1EC 9AAD
F1ED 9AB0
F1EE 9ABC
F1EF 9AC0
F1F0 9ACF
F1F1 9AD1
F1F2 9AD3
F1F3 9AD4
F1F4 9ADE
F1F5 9ADF
F1F6 9AE2
F1F7 9AE3
F1F8 9AE6
F1F9 9AEF
F1FA 9AEB
F1FB 9AEE
F1FC 9AF4
F1FD 9AF1
F1FE 9AF7
F2A1 9AFB
F2A2 9B06
F2A3 9B18
F2A4 9B1A
F2A5 9B1F
F2A6 9B22
F2A7 9B23
F2A8 9B25
F2A9 9B27
F2AA 9B28
F2AB 9B29
F2AC 9B2A
F2AD 9B2E
F2AE 9B2F
F2AF 9B32
F2B0 9B44
F2B1 9B43
F2B2 9B4F
F2B3 9B4D
F2B4 9B4E
F2B5 9B51
F2B6 9B58
F2B7 9B74
F2B8 9B93
F2B9 9B83
F2BA 9B91
F2BB 9B96
F2BC 9B97
F2BD 9B9F
F2BE 9BA0
F2BF 9BA8
F2C0 9BB4
F2C1 9BC0
F2C2 9BCA
F2C3 9BB9
F2C4 9BC6
F2C5 9BCF
F2C6 9BD1
F2C7 9BD2
F2C8 9BE3
F2C9 9BE2
F2CA 9BE4
F2CB 9BD4
F2CC 9BE1
F2CD 9C3A
F2CE 9BF2
F2CF 9BF1
F2D0 9BF0
F2D1 9C15
F2D2 9C14
F2D3 9C09
F2D4 9C13
F2D5 9C0C
F2D6 9C06
F2D7 9C08
F2D8 9C12
F2D9 9C0A
F2DA 9C04
F2DB 9C2E
F2DC 9C1B
F2DD 9C25
F2DE 9C24
F2DF 9C21
F2E0 9C30
F2E1 9C47
F2E2 9C32
F2E3 9C46
F2E4 9C3E
F2E5 9C5A
F2E6 9C60
F2E7 9C67
F2E8 9C76
F2E9 9C78
F2EA 9CE7
F2EB 9CEC
F2EC 9CF0
F2ED 9D09
F2EE 9D08
F2EF 9CEB
F2F0 9D03
F2F1 9D06
F2F2 9D2A
F2F3 9D26
F2F4 9DAF
F2F5 9D23
F2F6 9D1F
F2F7 9D44
F2F8 9D15
F2F9 9D12
F2FA 9D41
F2FB 9D3F
F2FC 9D3E
F2FD 9D46
F2FE 9D48
F3A1 9D5D
F3A2 9D5E
F3A3 9D64
F3A4 9D51
F3A5 9D50
F3A6 9D59
F3A7 9D72
F3A8 9D89
F3A9 9D87
F3AA 9DAB
F3AB 9D6F
F3AC 9D7A
F3AD 9D9A
F3AE 9DA4
F3AF 9DA9
F3B0 9DB2
F3B1 9DC4
F3B2 9DC1
F3B3 9DBB
F3B4 9DB8
F3B5 9DBA
F3B6 9DC6
F3B7 9DCF
F3B8 9DC2
F3B9 9DD9
F3BA 9DD3
F3BB 9DF8
F3BC 9DE6
F3BD 9DED
F3BE 9DEF
F3BF 9DFD
F3C0 9E1A
F3C1 9E1B
F3C2 9E1E
F3C3 9E75
F3C4 9E79
F3C5 9E7D
F3C6 9E81
F3C7 9E88
F3C8 9E8B
F3C9 9E8C
F3CA 9E92
F3CB 9E95
F3CC 9E91
F3CD 9E9D
F3CE 9EA5
F3CF 9EA9
F3D0 9EB8
F3D1 9EAA
F3D2 9EAD
F3D3 9761
F3D4 9ECC
F3D5 9ECE
F3D6 9ECF
F3D7 9ED0
F3D8 9ED4
F3D9 9EDC
F3DA 9EDE
F3DB 9EDD
F3DC 9EE0
F3DD 9EE5
F3DE 9EE8
F3DF 9EEF
F3E0 9EF4
F3E1 9EF6
F3E2 9EF7
F3E3 9EF9
F3E4 9EFB
F3E5 9EFC
F3E6 9EFD
F3E7 9F07
F3E8 9F08
F3E9 76B7
F3EA 9F15
F3EB 9F21
F3EC 9F2C
F3ED 9F3E
F3EE 9F4A
F3EF 9F52
F3F0 9F54
F3F1 9F63
F3F2 9F5F
F3F3 9F60
F3F4 9F61
F3F5 9F66
F3F6 9F67
F3F7 9F6C
F3F8 9F6A
F3F9 9F77
F3FA 9F72
F3FB 9F76
F3FC 9F95
F3FD 9F9C
F3FE 9FA0
F4A1 582F
F4A2 69C7
F4A3 9059
F4A4 7464
F4A5 51DC
F4A6 7199
F5A1 E000
F5A2 E001
F5A3 E002
F5A4 E003
F5A5 E004
F5A6 E005
F5A7 E006
F5A8 E007
F5A9 E008
F5AA E009
F5AB E00A
F5AC E00B
F5AD E00C
F5AE E00D
F5AF E00E
F5B0 E00F
F5B1 E010
F5B2 E011
F5B3 E012
F5B4 E013
F5B5 E014
F5B6 E015
F5B7 E016
F5B8 E017
F5B9 E018
F5BA E019
F5BB E01A
F5BC E01B
F5BD E01C
F5BE E01D
F5BF E01E
F5C0 E01F
F5C1 E020
F5C2 E021
F5C3 E022
F5C4 E023
F5C5 E024
F5C6 E025
F5C7 E026
F5C8 E027
F5C9 E028
F5CA E029
F5CB E02A
F5CC E02B
F5CD E02C
F5CE E02D
F5CF E02E
F5D0 E02F
F5D1 E030
F5D2 E031
F5D3 E032
F5D4 E033
F5D5 E034
F5D6 E035
F5D7 E036
F5D8 E037
F5D9 E038
F5DA E039
F5DB E03A
F5DC E03B
F5DD E03C
F5DE E03D
F5DF E03E
F5E0 E03F
F5E1 E040
F5E2 E041
F5E3 E042
F5E4 E043
F5E5 E044
F5E6 E045
F5E7 E046
F5E8 E047
F5E9 E048
F5EA E049
F5EB E04A
F5EC E04B
F5ED E04C
F5EE E04D
F5EF E04E
F5F0 E04F
F5F1 E050
F5F2 E051
F5F3 E052
F5F4 E053
F5F5 E054
F5F6 E055
F5F7 E056
F5F8 E057
F5F9 E058
F5FA E059
F5FB E05A
F5FC E05B
F5FD E05C
F5FE E05D
F6A1 E05E
F6A2 E05F
F6A3 E060
F6A4 E061
F6A5 E062
F6A6 E063
F6A7 E064
F6A8 E065
F6A9 E066
F6AA E067
F6AB E068
F6AC E069
F6AD E06A
F6AE E06B
F6AF E06C
F6B0 E06D
F6B1 E06E
F6B2 E06F
F6B3 E070
F6B4 E071
F6B5 E072
F6B6 E073
F6B7 E074
F6B8 E075
F6B9 E076
F6BA E077
F6BB E078
F6BC E079
F6BD E07A
F6BE E07B
F6BF E07C
F6C0 E07D
F6C1 E07E
F6C2 E07F
F6C3 E080
F6C4 E081
F6C5 E082
F6C6 E083
F6C7 E084
F6C8 E085
F6C9 E086
F6CA E087
F6CB E088
F6CC E089
F6CD E08A
F6CE E08B
F6CF E08C
F6D0 E08D
F6D1 E08E
F6D2 E08F
F6D3 E090
F6D4 E091
F6D5 E092
F6D6 E093
F6D7 E094
F6D8 E095
F6D9 E096
F6DA E097
F6DB E098
F6DC E099
F6DD E09A
F6DE E09B
F6DF E09C
F6E0 E09D
F6E1 E09E
F6E2 E09F
F6E3 E0A0
F6E4 E0A1
F6E5 E0A2
F6E6 E0A3
F6E7 E0A4
F6E8 E0A5
F6E9 E0A6
F6EA E0A7
F6EB E0A8
F6EC E0A9
F6ED E0AA
F6EE E0AB
F6EF E0AC
F6F0 E0AD
F6F1 E0AE
F6F2 E0AF
F6F3 E0B0
F6F4 E0B1
F6F5 E0B2
F6F6 E0B3
F6F7 E0B4
F6F8 E0B5
F6F9 E0B6
F6FA E0B7
F6FB E0B8
F6FC E0B9
F6FD E0BA
F6FE E0BB
F7A1 E0BC
F7A2 E0BD
F7A3 E0BE
F7A4 E0BF
F7A5 E0C0
F7A6 E0C1
F7A7 E0C2
F7A8 E0C3
F7A9 E0C4
F7AA E0C5
F7AB E0C6
F7AC E0C7
F7AD E0C8
F7AE E0C9
F7AF E0CA
F7B0 E0CB
F7B1 E0CC
F7B2 E0CD
F7B3 E0CE
F7B4 E0CF
F7B5 E0D0
F7B6 E0D1
F7B7 E0D2
F7B8 E0D3
F7B9 E0D4
F7BA E0D5
F7BB E0D6
F7BC E0D7
F7BD E0D8
F7BE E0D9
F7BF E0DA
F7C0 E0DB
F7C1 E0DC
F7C2 E0DD
F7C3 E0DE
F7C4 E0DF
F7C5 E0E0
F7C6 E0E1
F7C7 E0E2
F7C8 E0E3
F7C9 E0E4
F7CA E0E5
F7CB E0E6
F7CC E0E7
F7CD E0E8
F7CE E0E9
F7CF E0EA
F7D0 E0EB
F7D1 E0EC
F7D2 E0ED
F7D3 E0EE
F7D4 E0EF
F7D5 E0F0
F7D6 E0F1
F7D7 E0F2
F7D8 E0F3
F7D9 E0F4
F7DA E0F5
F7DB E0F6
F7DC E0F7
F7DD E0F8
F7DE E0F9
F7DF E0FA
F7E0 E0FB
F7E1 E0FC
F7E2 E0FD
F7E3 E0FE
F7E4 E0FF
F7E5 E100
F7E6 E101
F7E7 E102
F7E8 E103
F7E9 E104
F7EA E105
F7EB E106
F7EC E107
F7ED E108
F7EE E109
F7EF E10A
F7F0 E10B
F7F1 E10C
F7F2 E10D
F7F3 E10E
F7F4 E10F
F7F5 E110
F7F6 E111
F7F7 E112
F7F8 E113
F7F9 E114
F7FA E115
F7FB E116
F7FC E117
F7FD E118
F7FE E119
F8A1 E11A
F8A2 E11B
F8A3 E11C
F8A4 E11D
F8A5 E11E
F8A6 E11F
F8A7 E120
F8A8 E121
F8A9 E122
F8AA E123
F8AB E124
F8AC E125
F8AD E126
F8AE E127
F8AF E128
F8B0 E129
F8B1 E12A
F8B2 E12B
F8B3 E12C
F8B4 E12D
F8B5 E12E
F8B6 E12F
F8B7 E130
F8B8 E131
F8B9 E132
F8BA E133
F8BB E134
F8BC E135
F8BD E136
F8BE E137
F8BF E138
F8C0 E139
F8C1 E13A
F8C2 E13B
F8C3 E13C
F8C4 E13D
F8C5 E13E
F8C6 E13F
F8C7 E140
F8C8 E141
F8C9 E142
F8CA E143
F8CB E144
F8CC E145
F8CD E146
F8CE E147
F8CF E148
F8D0 E149
F8D1 E14A
F8D2 E14B
F8D3 E14C
F8D4 E14D
F8D5 E14E
F8D6 E14F
F8D7 E150
F8D8 E151
F8D9 E152
F8DA E153
F8DB E154
F8DC E155
F8DD E156
F8DE E157
F8DF E158
F8E0 E159
F8E1 E15A
F8E2 E15B
F8E3 E15C
F8E4 E15D
F8E5 E15E
F8E6 E15F
F8E7 E160
F8E8 E161
F8E9 E162
F8EA E163
F8EB E164
F8EC E165
F8ED E166
F8EE E167
F8EF E168
F8F0 E169
F8F1 E16A
F8F2 E16B
F8F3 E16C
F8F4 E16D
F8F5 E16E
F8F6 E16F
F8F7 E170
F8F8 E171
F8F9 E172
F8FA E173
F8FB E174
F8FC E175
F8FD E176
F8FE E177
F9A1 E178
F9A2 E179
F9A3 E17A
F9A4 E17B
F9A5 E17C
F9A6 E17D
F9A7 E17E
F9A8 E17F
F9A9 E180
F9AA E181
F9AB E182
F9AC E183
F9AD E184
F9AE E185
F9AF E186
F9B0 E187
F9B1 E188
F9B2 E189
F9B3 E18A
F9B4 E18B
F9B5 E18C
F9B6 E18D
F9B7 E18E
F9B8 E18F
F9B9 E190
F9BA E191
F9BB E192
F9BC E193
F9BD E194
F9BE E195
F9BF E196
F9C0 E197
F9C1 E198
F9C2 E199
F9C3 E19A
F9C4 E19B
F9C5 E19C
F9C6 E19D
F9C7 E19E
F9C8 E19F
F9C9 E1A0
F9CA E1A1
F9CB E1A2
F9CC E1A3
F9CD E1A4
F9CE E1A5
F9CF E1A6
F9D0 E1A7
F9D1 E1A8
F9D2 E1A9
F9D3 E1AA
F9D4 E1AB
F9D5 E1AC
F9D6 E1AD
F9D7 E1AE
F9D8 E1AF
F9D9 E1B0
F9DA E1B1
F9DB E1B2
F9DC E1B3
F9DD E1B4
F9DE E1B5
F9DF E1B6
F9E0 E1B7
F9E1 E1B8
F9E2 E1B9
F9E3 E1BA
F9E4 E1BB
F9E5 E1BC
F9E6 E1BD
F9E7 E1BE
F9E8 E1BF
F9E9 E1C0
F9EA E1C1
F9EB E1C2
F9EC E1C3
F9ED E1C4
F9EE E1C5
F9EF E1C6
F9F0 E1C7
F9F1 E1C8
F9F2 E1C9
F9F3 E1CA
F9F4 E1CB
F9F5 E1CC
F9F6 E1CD
F9F7 E1CE
F9F8 E1CF
F9F9 E1D0
F9FA E1D1
F9FB E1D2
F9FC E1D3
F9FD E1D4
F9FE E1D5
FAA1 E1D6
FAA2 E1D7
FAA3 E1D8
FAA4 E1D9
FAA5 E1DA
FAA6 E1DB
FAA7 E1DC
FAA8 E1DD
FAA9 E1DE
FAAA E1DF
FAAB E1E0
FAAC E1E1
FAAD E1E2
FAAE E1E3
FAAF E1E4
FAB0 E1E5
FAB1 E1E6
FAB2 E1E7
FAB3 E1E8
FAB4 E1E9
FAB5 E1EA
FAB6 E1EB
FAB7 E1EC
FAB8 E1ED
FAB9 E1EE
FABA E1EF
FABB E1F0
FABC E1F1
FABD E1F2
FABE E1F3
FABF E1F4
FAC0 E1F5
FAC1 E1F6
FAC2 E1F7
FAC3 E1F8
FAC4 E1F9
FAC5 E1FA
FAC6 E1FB
FAC7 E1FC
FAC8 E1FD
FAC9 E1FE
FACA E1FF
FACB E200
FACC E201
FACD E202
FACE E203
FACF E204
FAD0 E205
FAD1 E206
FAD2 E207
FAD3 E208
FAD4 E209
FAD5 E20A
FAD6 E20B
FAD7 E20C
FAD8 E20D
FAD9 E20E
FADA E20F
FADB E210
FADC E211
FADD E212
FADE E213
FADF E214
FAE0 E215
FAE1 E216
FAE2 E217
FAE3 E218
FAE4 E219
FAE5 E21A
FAE6 E21B
FAE7 E21C
FAE8 E21D
FAE9 E21E
FAEA E21F
FAEB E220
FAEC E221
FAED E222
FAEE E223
FAEF E224
FAF0 E225
FAF1 E226
FAF2 E227
FAF3 E228
FAF4 E229
FAF5 E22A
FAF6 E22B
FAF7 E22C
FAF8 E22D
FAF9 E22E
FAFA E22F
FAFB E230
FAFC E231
FAFD E232
FAFE E233
FBA1 E234
FBA2 E235
FBA3 E236
FBA4 E237
FBA5 E238
FBA6 E239
FBA7 E23A
FBA8 E23B
FBA9 E23C
FBAA E23D
FBAB E23E
FBAC E23F
FBAD E240
FBAE E241
FBAF E242
FBB0 E243
FBB1 E244
FBB2 E245
FBB3 E246
FBB4 E247
FBB5 E248
FBB6 E249
FBB7 E24A
FBB8 E24B
FBB9 E24C
FBBA E24D
FBBB E24E
FBBC E24F
FBBD E250
FBBE E251
FBBF E252
FBC0 E253
FBC1 E254
FBC2 E255
FBC3 E256
FBC4 E257
FBC5 E258
FBC6 E259
FBC7 E25A
FBC8 E25B
FBC9 E25C
FBCA E25D
FBCB E25E
FBCC E25F
FBCD E260
FBCE E261
FBCF E262
FBD0 E263
FBD1 E264
FBD2 E265
FBD3 E266
FBD4 E267
FBD5 E268
FBD6 E269
FBD7 E26A
FBD8 E26B
FBD9 E26C
FBDA E26D
FBDB E26E
FBDC E26F
FBDD E270
FBDE E271
FBDF E272
FBE0 E273
FBE1 E274
FBE2 E275
FBE3 E276
FBE4 E277
FBE5 E278
FBE6 E279
FBE7 E27A
FBE8 E27B
FBE9 E27C
FBEA E27D
FBEB E27E
FBEC E27F
FBED E280
FBEE E281
FBEF E282
FBF0 E283
FBF1 E284
FBF2 E285
FBF3 E286
FBF4 E287
FBF5 E288
FBF6 E289
FBF7 E28A
FBF8 E28B
FBF9 E28C
FBFA E28D
FBFB E28E
FBFC E28F
FBFD E290
FBFE E291
FCA1 E292
FCA2 E293
FCA3 E294
FCA4 E295
FCA5 E296
FCA6 E297
FCA7 E298
FCA8 E299
FCA9 E29A
FCAA E29B
FCAB E29C
FCAC E29D
FCAD E29E
FCAE E29F
FCAF E2A0
FCB0 E2A1
FCB1 E2A2
FCB2 E2A3
FCB3 E2A4
FCB4 E2A5
FCB5 E2A6
FCB6 E2A7
FCB7 E2A8
FCB8 E2A9
FCB9 E2AA
FCBA E2AB
FCBB E2AC
FCBC E2AD
FCBD E2AE
FCBE E2AF
FCBF E2B0
FCC0 E2B1
FCC1 E2B2
FCC2 E2B3
FCC3 E2B4
FCC4 E2B5
FCC5 E2B6
FCC6 E2B7
FCC7 E2B8
FCC8 E2B9
FCC9 E2BA
FCCA E2BB
FCCB E2BC
FCCC E2BD
FCCD E2BE
FCCE E2BF
FCCF E2C0
FCD0 E2C1
FCD1 E2C2
FCD2 E2C3
FCD3 E2C4
FCD4 E2C5
FCD5 E2C6
FCD6 E2C7
FCD7 E2C8
FCD8 E2C9
FCD9 E2CA
FCDA E2CB
FCDB E2CC
FCDC E2CD
FCDD E2CE
FCDE E2CF
FCDF E2D0
FCE0 E2D1
FCE1 E2D2
FCE2 E2D3
FCE3 E2D4
FCE4 E2D5
FCE5 E2D6
FCE6 E2D7
FCE7 E2D8
FCE8 E2D9
FCE9 E2DA
FCEA E2DB
FCEB E2DC
FCEC E2DD
FCED E2DE
FCEE E2DF
FCEF E2E0
FCF0 E2E1
FCF1 E2E2
FCF2 E2E3
FCF3 E2E4
FCF4 E2E5
FCF5 E2E6
FCF6 E2E7
FCF7 E2E8
FCF8 E2E9
FCF9 E2EA
FCFA E2EB
FCFB E2EC
FCFC E2ED
FCFD E2EE
FCFE E2EF
FDA1 E2F0
FDA2 E2F1
FDA3 E2F2
FDA4 E2F3
FDA5 E2F4
FDA6 E2F5
FDA7 E2F6
FDA8 E2F7
FDA9 E2F8
FDAA E2F9
FDAB E2FA
FDAC E2FB
FDAD E2FC
FDAE E2FD
FDAF E2FE
FDB0 E2FF
FDB1 E300
FDB2 E301
FDB3 E302
FDB4 E303
FDB5 E304
FDB6 E305
FDB7 E306
FDB8 E307
FDB9 E308
FDBA E309
FDBB E30A
FDBC E30B
FDBD E30C
FDBE E30D
FDBF E30E
FDC0 E30F
FDC1 E310
FDC2 E311
FDC3 E312
FDC4 E313
FDC5 E314
FDC6 E315
FDC7 E316
FDC8 E317
FDC9 E318
FDCA E319
FDCB E31A
FDCC E31B
FDCD E31C
FDCE E31D
FDCF E31E
FDD0 E31F
FDD1 E320
FDD2 E321
FDD3 E322
FDD4 E323
FDD5 E324
FDD6 E325
FDD7 E326
FDD8 E327
FDD9 E328
FDDA E329
FDDB E32A
FDDC E32B
FDDD E32C
FDDE E32D
FDDF E32E
FDE0 E32F
FDE1 E330
FDE2 E331
FDE3 E332
FDE4 E333
FDE5 E334
FDE6 E335
FDE7 E336
FDE8 E337
FDE9 E338
FDEA E339
FDEB E33A
FDEC E33B
FDED E33C
FDEE E33D
FDEF E33E
FDF0 E33F
FDF1 E340
FDF2 E341
FDF3 E342
FDF4 E343
FDF5 E344
FDF6 E345
FDF7 E346
FDF8 E347
FDF9 E348
FDFA E349
FDFB E34A
FDFC E34B
FDFD E34C
FDFE E34D
FEA1 E34E
FEA2 E34F
FEA3 E350
FEA4 E351
FEA5 E352
FEA6 E353
FEA7 E354
FEA8 E355
FEA9 E356
FEAA E357
FEAB E358
FEAC E359
FEAD E35A
FEAE E35B
FEAF E35C
FEB0 E35D
FEB1 E35E
FEB2 E35F
FEB3 E360
FEB4 E361
FEB5 E362
FEB6 E363
FEB7 E364
FEB8 E365
FEB9 E366
FEBA E367
FEBB E368
FEBC E369
FEBD E36A
FEBE E36B
FEBF E36C
FEC0 E36D
FEC1 E36E
FEC2 E36F
FEC3 E370
FEC4 E371
FEC5 E372
FEC6 E373
FEC7 E374
FEC8 E375
FEC9 E376
FECA E377
FECB E378
FECC E379
FECD E37A
FECE E37B
FECF E37C
FED0 E37D
FED1 E37E
FED2 E37F
FED3 E380
FED4 E381
FED5 E382
FED6 E383
FED7 E384
FED8 E385
FED9 E386
FEDA E387
FEDB E388
FEDC E389
FEDD E38A
FEDE E38B
FEDF E38C
FEE0 E38D
FEE1 E38E
FEE2 E38F
FEE3 E390
FEE4 E391
FEE5 E392
FEE6 E393
FEE7 E394
FEE8 E395
FEE9 E396
FEEA E397
FEEB E398
FEEC E399
FEED E39A
FEEE E39B
FEEF E39C
FEF0 E39D
FEF1 E39E
FEF2 E39F
FEF3 E3A0
FEF4 E3A1
FEF5 E3A2
FEF6 E3A3
FEF7 E3A4
FEF8 E3A5
FEF9 E3A6
FEFA E3A7
FEFB E3A8
FEFC E3A9
FEFD E3AA
FEFE E3AB
