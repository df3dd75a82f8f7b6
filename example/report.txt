GRADER SETTINGS
Scale reading       Goes to
under 72 g          rejects
72 to under 84 g    size 42  uncertain
84 to under 95 g    size 39
95 to under 105 g   size 36
105 to under 113 g  size 33
113 to under 130 g  size 30
130 to under 137 g  size 27  uncertain
137 to under 156 g  size 25  uncertain
156 to under 158 g  rejects
158 to under 185 g  size 22  uncertain
185 g and over      rejects

EXPECTED FROM 100,000 FRUIT
Size     Fruit   Trays     Value  Surplus kg  g/tray  Light  Sampled
42        6.1%   144.7    882.77         8.2      57  0.72%       15  uncertain
39       17.5%   447.8   3672.23        32.4      72  0.19%       55
36       23.3%   646.7   6207.85        34.1      53  1.00%       71
33       16.9%   511.8   5322.99        20.5      40  0.53%       51
30       23.4%   779.1   8570.52        51.3      66  0.89%       70
27        4.9%   182.1   2057.85         7.0      38  0.14%       16  uncertain
25        5.5%   221.9   2507.15        18.6      84  0.17%       16  uncertain
22        1.1%    48.5    523.35         4.0      82  0.15%        3  uncertain
Packed   98.6%  2982.6  29744.70       176.3
Rejects   1.4%

Light is the estimated share of light trays. The limit is 1.00%.
An uncertain size has fewer than 30 sampled fruit. Weigh more before relying on it.
