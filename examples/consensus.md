# Notes on a consensus protocol

## Quorums

@assume{majority: Every quorum holds more than half of the nodes.}

@lemma{overlap} Any two quorums share a node.

@proof Two disjoint quorums would hold more nodes than there are. @qed

@lemma{one-leader} A term has at most one leader.

@proof By @cite{overlap}, some node would have voted twice in the term. @qed

## Progress

@assume{fair: Every message is delivered in the end.}

@lemma{election} Some leader is elected.

@proof A candidate hears from every node. @gap{split votes could go on forever} The election stays
in force by @cite{stable}. @qed

@lemma{stable} A leader that nobody suspects stays the leader.

@proof Its heartbeats arrive in time, by @cite{heartbeat}. @qed

@lemma{heartbeat} Heartbeats arrive before any timer runs out.

@proof The leader keeps sending them, by @cite{stable}. @qed

## Main results

@theorem{safety} No two nodes commit different entries in one term.

@proof Only a leader commits, so @cite{one-leader} applies. Unlike @see{liveness}, this needs
nothing of the network. @qed

@theorem{five-nodes} Five nodes with quorums of three are safe.

@proof Three is more than half of five, which @satisfies{majority}. Now use @cite{safety}. @qed

It's tempting to use @cite{election} here, but this is only a remark.

@theorem{liveness} Every request is committed in the end.

@proof Wait for @cite{election}, and let the leader commit it. @qed
