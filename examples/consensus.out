theorem safety (consensus.md:34): conditional
  > No two nodes commit different entries in one term.
  assumes majority: Every quorum holds more than half of the nodes.
    consensus.md:36: safety cites one-leader
    consensus.md:5: one-leader is in a section that assumes majority

theorem five-nodes (consensus.md:39): complete
  > Five nodes with quorums of three are safe.

theorem liveness (consensus.md:45): incomplete
  > Every request is committed in the end.
  assumes fair: Every message is delivered in the end.
    consensus.md:47: liveness cites election
    consensus.md:17: election is in a section that assumes fair
  gap in election (consensus.md:21): split votes could go on forever
  circular argument around stable, through election

Circular arguments
  around stable, with heartbeat
    consensus.md:26: stable cites heartbeat
    consensus.md:30: heartbeat cites stable

Unfinished lemmas, by how many results depend on them
  theorems  lemmas  unfinished lemma  stated at        why
         1       2  stable            consensus.md:24  circular
         1       2  heartbeat         consensus.md:28  circular
         1       0  election          consensus.md:19  1 gap

3 theorems: 1 complete, 1 conditional, 1 incomplete
