LOG 2027-01-02T18:00:00Z 2027-01-02T18:10:00Z 50
RX 2027-01-02T18:00:05.912Z K1ANN 42097fc6
RX 2027-01-02T18:00:12.912Z K1BOB b63144e2
TX 2027-01-02T18:00:19.000Z 900 2c1a99e3
RX 2027-01-02T18:00:35.912Z K1ANN c44e3a25
RX 2027-01-02T18:00:42.912Z K1BOB 50188fa6
TX 2027-01-02T18:00:49.000Z 900 ca3352a7
RX 2027-01-02T18:01:05.912Z K1ANN 2267f161
RX 2027-01-02T18:01:12.912Z K1BOB bb2f34a5
TX 2027-01-02T18:01:19.000Z 900 2104e9a4
RX 2027-01-02T18:01:35.912Z K1ANN d36caaec
RX 2027-01-02T18:01:42.912Z K1BOB 381a629a
TX 2027-01-02T18:01:49.000Z 900 a231bf9b
RX 2027-01-02T18:02:05.912Z K1ANN 4a651c5d
TX 2027-01-02T18:02:19.000Z 900 49060498
RX 2027-01-02T18:02:35.912Z K1ANN a8b90724
RX 2027-01-02T18:02:42.912Z K1BOB 350412dd
TX 2027-01-02T18:02:49.000Z 900 af2fcfdc
RX 2027-01-02T18:03:05.912Z K1ANN 5d478c94
RX 2027-01-02T18:03:12.912Z K1BOB c40f4950
TX 2027-01-02T18:03:19.000Z 900 5e249451
RX 2027-01-02T18:03:35.912Z K1ANN 38b0c15f
RX 2027-01-02T18:03:42.912Z K1BOB a50dd4a6
TX 2027-01-02T18:03:49.000Z 900 3f2609a7
RX 2027-01-02T18:04:05.912Z K1ANN de990a1b
RX 2027-01-02T18:04:12.912Z K1BOB 47d1cfdf
TX 2027-01-02T18:04:19.000Z 900 ddfa12de
RX 2027-01-02T18:04:35.912Z K1ANN 35aeb118
RX 2027-01-02T18:04:42.912Z K1BOB b22f446f
TX 2027-01-02T18:04:49.000Z 900 2804996e
RX 2027-01-02T18:05:05.912Z K1ANN 16fc75a1
RX 2027-01-02T18:05:12.912Z K1BOB 8fb4b065
TX 2027-01-02T18:05:19.000Z 900 159f6d64
RX 2027-01-02T18:05:35.912Z K1ANN fdcbcea2
RX 2027-01-02T18:05:42.912Z K1BOB 699d7b21
TX 2027-01-02T18:05:49.000Z 900 f3b6a620
END
