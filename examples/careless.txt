# Two founders supply ten units between them.
founder ada@en 6
founder bruno@de 4

endorse ada@en chloe@fr 4
endorse ada@en dev@en 2
endorse bruno@de emil@de 3
endorse bruno@de chloe@fr 2
endorse emil@de farah@ar 2
endorse dev@en farah@ar 1
endorse farah@ar gamal@ar 1

# Chloe carelessly endorses Mallory, who brings a crowd of fakes.
endorse chloe@fr mallory@fr 2
endorse mallory@fr sock1@fr 100
endorse mallory@fr sock2@en 100
endorse sock1@fr sock3@de 100
endorse sock2@en sock4@de 100
endorse sock3@de sock4@de 100
endorse sock4@de mallory@fr 100

# Nobody has endorsed Hana yet.
editor hana@ja
