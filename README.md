# remap

A large-block allocator that grows and joins huge arrays by rearranging a simulated page table.
