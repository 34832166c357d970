# Changes to careless.txt.
step february
endorse gamal@ar hana@ja 1
endorse farah@ar gamal@ar 2

step march  # Chloe thinks again.
withdraw chloe@fr mallory@fr
