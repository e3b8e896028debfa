## Abstract
We filmed {{Apis mellifera}} and found that {{Apis mellifera}} hovers.

## Results
{{Apis mellifera}} is heavier than {{Aedes aegypti}}.
{{Aedes aegypti}} beats its wings faster than {{Apis mellifera}} does.
Its stroke is shorter than in D. melanogaster.

Figure 1. A wing of {{Aedes aegypti}}, and the wake of {{Aedes aegypti}}.
