                                           Total      Change       Usage      Price  Exchange rate  Decision
Earlier bill                          132,681.00
Rise in platform / compute / us-east  135,181.00   +2,500.00        0.00  +2,500.00           0.00  Expected: The credit ran out
Rise in search / compute / us-east    151,093.00  +15,912.00  +15,912.00       0.00           0.00  Sent to Ann: A new model?
Unexplained                           165,154.58  +14,061.58  +15,688.26  -3,310.83      +1,684.15
Later bill                            165,154.58  +32,473.58  +31,600.26    -810.83      +1,684.15

Rises and falls left to review: 57,040.58
