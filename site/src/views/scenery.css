.sun { fill: #ffd772 }
.scale { fill: none; stroke: #e9a93c; stroke-width: 3 }
.cloud { fill: #ffffffd9 }
.far { fill: #9cc3b4 }
.near { fill: #86b574 }
.lawn { fill: #5f9a4f }
.leaves { fill: #4f8a58 }
.trunk { stroke: #6b5236; stroke-width: 6 }
.tuft { fill: none; stroke: #477c3c; stroke-width: 3; stroke-linecap: round }

.fence { stroke: #f3ead2; stroke-width: 4 }
.posts { stroke: #f3ead2; stroke-width: 36; stroke-dasharray: 7 53 }
.wall { fill: #fbf3df }
.planks { fill: #a9683d }
.roof { fill: none; stroke: #8c3a26; stroke-width: 10; stroke-linecap: round; stroke-linejoin: round }
.door { fill: #4a2f1c }
.pad { fill: #d9c9a0 }
.ticking { stroke: #7ba7cc; stroke-width: 24; stroke-dasharray: 6 14 }
