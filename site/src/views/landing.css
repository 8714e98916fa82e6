svg { display: block; width: 100% }

text { fill: var(--faded); font-size: 12px }

line { stroke: var(--hairline) }

.mat { fill: #2d3868 }
.seed { fill: #f5ae42 }
.husk { fill: var(--cream) }
