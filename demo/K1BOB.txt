LOG 2027-01-02T18:00:00Z 2027-01-02T18:10:00Z 50
TX 2027-01-02T18:00:12.000Z 900 b63144e2
TX 2027-01-02T18:00:42.000Z 900 50188fa6
RX 2027-01-02T18:00:49.912Z W1RLY ca3352a7
TX 2027-01-02T18:00:56.300Z 900 6cb9b277
TX 2027-01-02T18:01:12.000Z 900 bb2f34a5
RX 2027-01-02T18:01:19.912Z W1RLY 2104e9a4
TX 2027-01-02T18:01:42.000Z 900 381a629a
TX 2027-01-02T18:01:56.300Z 900 04bb5f4b
TX 2027-01-02T18:02:12.000Z 900 d32dd999
RX 2027-01-02T18:02:19.912Z W1RLY 49060498
TX 2027-01-02T18:02:42.000Z 900 350412dd
RX 2027-01-02T18:02:49.912Z W1RLY af2fcfdc
TX 2027-01-02T18:02:56.300Z 900 09a52f0c
TX 2027-01-02T18:03:12.000Z 900 c40f4950
TX 2027-01-02T18:03:42.000Z 900 a50dd4a6
RX 2027-01-02T18:03:49.912Z W1RLY 3f2609a7
TX 2027-01-02T18:03:56.300Z 900 99ace977
TX 2027-01-02T18:04:12.000Z 900 47d1cfdf
RX 2027-01-02T18:04:19.912Z W1RLY ddfa12de
TX 2027-01-02T18:04:42.000Z 900 b22f446f
TX 2027-01-02T18:04:56.300Z 900 8e8e79be
TX 2027-01-02T18:05:12.000Z 900 8fb4b065
RX 2027-01-02T18:05:19.912Z W1RLY 159f6d64
TX 2027-01-02T18:05:42.000Z 900 699d7b21
RX 2027-01-02T18:05:49.912Z W1RLY f3b6a620
TX 2027-01-02T18:05:56.300Z 900 553c46f0
END
