LOG 2027-01-02T18:00:00Z 2027-01-02T18:10:00Z 50
TX 2027-01-02T18:00:05.000Z 900 42097fc6
RX 2027-01-02T18:00:19.912Z W1RLY 2c1a99e3
TX 2027-01-02T18:00:35.000Z 900 c44e3a25
RX 2027-01-02T18:00:49.912Z W1RLY ca3352a7
TX 2027-01-02T18:00:56.000Z 900 f0dd76a7
TX 2027-01-02T18:01:05.000Z 900 2267f161
RX 2027-01-02T18:01:19.912Z W1RLY 2104e9a4
TX 2027-01-02T18:01:35.000Z 900 d36caaec
RX 2027-01-02T18:01:49.912Z W1RLY a231bf9b
TX 2027-01-02T18:01:56.000Z 900 98df9b9b
TX 2027-01-02T18:02:05.000Z 900 4a651c5d
RX 2027-01-02T18:02:19.912Z W1RLY 49060498
TX 2027-01-02T18:02:35.000Z 900 a8b90724
RX 2027-01-02T18:02:49.912Z W1RLY af2fcfdc
TX 2027-01-02T18:02:56.000Z 900 95c1ebdc
TX 2027-01-02T18:03:05.000Z 900 5d478c94
RX 2027-01-02T18:03:19.912Z W1RLY 5e249451
TX 2027-01-02T18:03:35.000Z 900 38b0c15f
RX 2027-01-02T18:03:49.912Z W1RLY 3f2609a7
TX 2027-01-02T18:03:56.000Z 900 05c82da7
TX 2027-01-02T18:04:05.000Z 900 de990a1b
RX 2027-01-02T18:04:19.912Z W1RLY ddfa12de
TX 2027-01-02T18:04:35.000Z 900 35aeb118
RX 2027-01-02T18:04:49.912Z W1RLY 2804996e
TX 2027-01-02T18:04:56.000Z 900 12eabd6e
TX 2027-01-02T18:05:05.000Z 900 16fc75a1
RX 2027-01-02T18:05:19.912Z W1RLY 159f6d64
TX 2027-01-02T18:05:35.000Z 900 fdcbcea2
RX 2027-01-02T18:05:49.912Z W1RLY f3b6a620
TX 2027-01-02T18:05:56.000Z 900 c9588220
END
