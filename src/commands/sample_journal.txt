reply 1799218857372421 96 0 4e50413100000000e2f5479eca68a52a0006646148ddeabf0006646148ddeaca00600000000000000ac45f1a20c5cf9b000000000000000000000001000000000000000000000000000000000000000000000000000000000000000000000001
probe 1799218857372440 1 200 100
reply 1799218857372465 100 0 4e50413100000001e2f5479eca68a52a0006646148ddeb270006646148ddeb2700c80000000000000ac45f1a20c5cf9b000000000000000100000002000000010000000000000000000000000000000000000000000000000000000000000003
unsent 1799218857392579 2 65535 65535
probe 1799218857412675 3 200 100
reply 1799218857412805 100 0 4e50413100000003e2f5479eca68a52a0006646148de88950006646148de889800c80000000000000ac45f1a20c5cf9b00000000000000020000000300000003000000000000000000000000000000000000000000000000000000000000000d
reply 1799218857443076 96 0 4e50413100000043e2f5479eca68a52a0006646148defed70006646148defed800600000000000000ac45f1a20c5cf9b0000000000000003000000040000004300000000000000000000000000000000000000000000000d0000000000000001
