# Room attendant paging gateway

A TCP server that takes room-cleaning pages from a hotel's front desk system, over the Simple Network
Paging Protocol (RFC 1861), and queues them on disk.
