reply 1799218633779988 96 0 4e50413100000000b8dd055e75d2ca16000664613b8a2ae2000664613b8a2ae30060000000000000d27e26396363edf4000000000000000000000001000000000000000000000000000000000000000000000000000000000000000000000001
probe 1799218633780096 1 96 96
reply 1799218633780172 96 0 4e50413100000001b8dd055e75d2ca16000664613b8a2b9c000664613b8a2b9d0060000000000000d27e26396363edf4000000000000000100000002000000010000000000000000000000000000000000000000000000000000000000000003
probe 1799218633782367 2 96 96
reply 1799218633782447 96 0 4e50413100000002b8dd055e75d2ca16000664613b8a3480000664613b8a34800060000000000000d27e26396363edf4000000000000000200000003000000020000000000000000000000000000000000000000000000000000000000000007
probe 1799218633784616 3 96 96
reply 1799218633784693 96 0 4e50413100000003b8dd055e75d2ca16000664613b8a3d49000664613b8a3d490060000000000000d27e26396363edf400000000000000030000000400000003000000000000000000000000000000000000000000000000000000000000000f
probe 1799218633786989 4 96 96
reply 1799218633787075 96 0 4e50413100000004b8dd055e75d2ca16000664613b8a468b000664613b8a468b0060000000000000d27e26396363edf400000000000000040000000500000004000000000000000000000000000000000000000000000000000000000000001f
probe 1799218633788247 5 96 96
reply 1799218633788319 96 0 4e50413100000005b8dd055e75d2ca16000664613b8a4b73000664613b8a4b730060000000000000d27e26396363edf400000000000000050000000600000005000000000000000000000000000000000000000000000000000000000000003f
probe 1799218633790491 6 96 96
reply 1799218633790567 96 0 4e50413100000006b8dd055e75d2ca16000664613b8a5439000664613b8a54390060000000000000d27e26396363edf400000000000000060000000700000006000000000000000000000000000000000000000000000000000000000000007f
probe 1799218633792827 7 96 96
reply 1799218633792944 96 0 4e50413100000007b8dd055e75d2ca16000664613b8a5d6e000664613b8a5d6e0060000000000000d27e26396363edf40000000000000007000000080000000700000000000000000000000000000000000000000000000000000000000000ff
probe 1799218633795111 8 96 96
reply 1799218633795207 96 0 4e50413100000008b8dd055e75d2ca16000664613b8a664f000664613b8a664f0060000000000000d27e26396363edf40000000000000008000000090000000800000000000000000000000000000000000000000000000000000000000001ff
probe 1799218633796383 9 96 96
reply 1799218633796458 96 0 4e50413100000009b8dd055e75d2ca16000664613b8a6b3c000664613b8a6b3c0060000000000000d27e26396363edf400000000000000090000000a0000000900000000000000000000000000000000000000000000000000000000000003ff
