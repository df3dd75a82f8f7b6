weight_g
101.7
113.2
109.8
83.1
85.1
95.1
93.8
112.1
125.1
96.0
79.7
86.5
115.2
109.6
91.9
118.4
94.8
105.9
143.6
90.6
114.5
118.6
97.9
88.5
129.4
126.7
124.3
112.7
105.6
123.1
97.7
83.4
96.8
93.5
84.3
86.5
122.2
96.7
75.7
95.5
92.9
111.9
84.2
98.9
109.3
114.0
102.5
78.7
97.6
102.8
90.0
112.3
96.7
103.2
105.9
101.5
121.1
109.0
109.4
158.1
153.1
96.7
112.7
101.3
154.3
91.6
103.4
89.2
85.9
137.4
133.1
97.2
96.6
155.3
130.7
134.9
124.2
84.5
135.6
62.9
116.9
95.0
98.0
121.4
92.9
121.8
97.5
89.9
95.7
99.8
139.2
81.5
108.1
108.8
105.7
90.1
125.2
97.2
116.4
83.2
97.6
126.9
116.4
134.0
115.4
109.3
104.8
96.8
172.9
128.5
146.7
121.2
88.6
91.6
75.7
114.1
101.9
90.8
108.7
94.8
111.1
87.5
116.3
92.3
100.0
83.6
122.4
115.7
118.8
131.6
105.8
133.4
99.9
109.1
94.3
99.8
120.1
108.0
103.2
125.7
90.9
127.2
107.1
101.4
82.2
127.5
103.5
99.2
149.9
99.3
96.6
90.2
99.1
85.4
106.4
90.6
88.5
100.3
113.9
133.7
103.0
129.7
146.8
155.3
86.6
108.8
135.8
128.5
91.4
113.1
121.2
107.7
152.5
108.2
113.5
118.4
91.2
117.5
107.7
105.9
132.3
113.0
94.1
119.6
110.2
90.6
127.1
116.1
109.0
106.8
124.6
83.3
105.8
88.3
86.7
130.6
107.6
105.8
92.1
77.2
120.8
127.4
101.6
100.6
100.8
97.8
108.4
167.8
143.6
115.5
122.2
132.9
101.1
106.7
86.2
115.3
111.0
96.2
107.9
106.2
97.9
102.7
97.5
129.3
122.3
102.4
102.3
90.5
108.3
123.6
98.8
102.4
134.5
70.1
94.4
110.2
129.6
105.0
114.8
93.4
123.2
109.9
103.6
111.3
97.0
133.7
97.5
107.8
104.7
99.5
115.4
150.5
108.2
131.8
121.9
76.9
107.8
94.0
91.1
87.4
130.3
116.7
102.2
97.8
85.4
127.4
84.1
68.1
93.8
94.1
127.4
101.3
84.6
100.3
150.5
93.2
103.3
103.7
125.8
151.3
113.1
99.5
118.1
75.6
99.8
79.7
100.2
85.4
120.6
94.6
120.3
114.1
124.3
111.4
117.8
98.0
111.7
108.3
140.0
103.7
