seconds,x,y,z,pitch,roll
0,12.23,0.16,-22.99,0.0,0.0
1,12.75,-2.35,-22.46,2.0,4.8
2,12.87,-1.82,-22.39,2.4,2.6
3,12.43,0.48,-22.90,1.1,-3.4
4,11.49,0.51,-23.44,-1.1,-4.4
5,10.94,-1.99,-23.16,-2.4,1.1
6,11.04,-3.94,-22.98,-1.9,5.0
7,11.74,-2.73,-22.97,0.0,1.6
8,12.42,-0.75,-22.62,2.0,-4.1
9,12.47,-1.44,-22.58,2.4,-3.8
10,11.78,-3.86,-22.64,1.0,2.1
11,10.90,-5.40,-22.82,-1.1,4.9
12,10.16,-4.06,-23.47,-2.5,0.5
13,10.09,-1.86,-23.61,-1.9,-4.6
14,10.86,-2.99,-23.21,0.1,-3.0
15,11.18,-5.63,-22.39,2.0,3.0
16,11.42,-6.80,-22.13,2.4,4.6
17,10.72,-4.72,-23.02,1.0,-0.5
18,9.33,-3.36,-23.49,-1.2,-4.9
19,8.76,-4.73,-23.71,-2.5,-2.1
20,8.82,-7.28,-22.91,-1.9,3.8
21,9.15,-7.86,-22.39,0.1,4.1
22,9.62,-5.74,-22.95,2.0,-1.6
23,9.70,-4.63,-23.10,2.4,-5.0
24,9.06,-6.33,-22.82,1.0,-1.1
25,7.71,-8.85,-22.51,-1.2,4.4
26,6.60,-8.62,-22.83,-2.5,3.4
27,6.75,-6.32,-23.61,-1.8,-2.6
28,7.12,-5.69,-23.65,0.2,-4.8
29,7.81,-7.82,-22.58,2.1,0.0
30,7.70,-9.85,-21.90,2.4,4.8
31,6.57,-9.00,-22.64,0.9,2.6
32,5.65,-7.02,-23.70,-1.3,-3.4
33,4.73,-6.39,-23.72,-2.5,-4.4
34,4.64,-9.03,-23.13,-1.8,1.1
35,5.19,-10.72,-22.05,0.2,5.0
36,5.44,-9.46,-22.66,2.1,1.6
37,5.29,-7.14,-23.36,2.4,-4.1
38,4.50,-7.30,-23.34,0.9,-3.8
39,3.05,-9.84,-22.94,-1.3,2.1
40,2.38,-10.86,-22.28,-2.5,4.9
41,2.27,-9.39,-22.99,-1.8,0.5
42,2.78,-7.44,-23.53,0.3,-4.6
43,3.27,-8.09,-23.32,2.1,-3.0
44,2.99,-10.38,-22.33,2.4,3.0
45,2.03,-11.18,-22.27,0.8,4.6
46,0.66,-8.99,-22.99,-1.3,-0.5
47,-0.08,-7.38,-23.70,-2.5,-4.9
48,0.04,-8.30,-23.41,-1.8,-2.1
49,0.31,-10.96,-22.47,0.3,3.8
50,0.73,-10.87,-22.15,2.1,4.1
51,0.60,-8.44,-23.09,2.4,-1.6
52,-0.59,-7.22,-23.66,0.8,-5.0
53,-1.41,-8.58,-23.27,-1.4,-1.1
54,-2.49,-10.54,-22.28,-2.5,4.4
55,-2.45,-10.31,-22.21,-1.7,3.4
56,-1.95,-7.69,-23.14,0.3,-2.6
57,-1.69,-6.78,-23.50,2.1,-4.8
58,-1.98,-8.28,-23.10,2.3,0.0
59,-2.95,-10.31,-22.24,0.8,4.8
60,-3.97,-9.30,-22.39,-1.4,2.6
61,-5.01,-6.79,-23.29,-2.5,-3.4
62,-4.49,-6.40,-23.45,-1.7,-4.4
63,-4.30,-8.28,-22.80,0.4,1.1
64,-3.67,-9.40,-22.48,2.2,5.0
65,-3.89,-7.90,-22.86,2.3,1.6
66,-4.88,-5.38,-23.63,0.7,-4.1
67,-5.73,-5.44,-23.29,-1.4,-3.8
68,-6.58,-7.51,-22.26,-2.5,2.1
69,-6.54,-8.53,-22.10,-1.7,4.9
70,-6.02,-6.74,-22.88,0.4,0.5
71,-5.46,-4.05,-23.76,2.2,-4.6
72,-5.92,-4.57,-23.50,2.3,-3.0
73,-6.23,-6.74,-22.71,0.7,3.0
74,-7.40,-7.20,-22.30,-1.5,4.6
75,-8.21,-4.78,-22.81,-2.5,-0.6
76,-7.93,-2.73,-23.00,-1.6,-4.9
77,-7.31,-3.43,-23.28,0.5,-2.1
78,-6.52,-5.66,-22.91,2.2,3.8
79,-6.70,-5.40,-22.84,2.3,4.1
80,-7.45,-3.23,-23.27,0.6,-1.6
81,-8.33,-1.34,-23.11,-1.5,-5.0
82,-9.03,-2.68,-22.60,-2.5,-1.1
83,-8.64,-4.39,-22.58,-1.6,4.4
84,-7.79,-3.89,-22.92,0.5,3.4
85,-7.06,-1.09,-23.39,2.2,-2.6
86,-7.32,0.08,-23.19,2.3,-4.8
87,-7.85,-1.45,-23.06,0.6,0.0
88,-8.76,-3.14,-22.53,-1.5,4.8
89,-9.23,-1.90,-22.36,-2.5,2.6
90,-8.69,0.94,-22.99,-1.6,-3.4
91,-7.82,1.59,-23.08,0.5,-4.4
92,-7.33,-0.26,-23.16,2.2,1.1
93,-7.18,-1.66,-23.24,2.3,5.0
94,-7.81,0.02,-23.19,0.6,1.6
95,-8.77,2.61,-22.60,-1.6,-4.1
96,-8.72,2.63,-22.44,-2.5,-3.8
97,-8.53,0.80,-22.66,-1.5,2.1
98,-7.42,-0.10,-23.22,0.6,4.9
99,-6.94,1.99,-23.16,2.3,0.5
100,-6.69,4.48,-22.91,2.2,-4.7
101,-7.17,4.15,-22.90,0.5,-3.0
102,-8.02,1.75,-22.81,-1.6,3.0
103,-8.16,1.52,-22.77,-2.5,4.6
104,-7.65,4.12,-22.69,-1.5,-0.6
105,-6.58,5.86,-22.52,0.6,-4.9
106,-5.80,5.00,-23.07,2.3,-2.1
107,-5.46,2.95,-23.43,2.2,3.8
108,-6.02,3.08,-23.18,0.5,4.1
109,-6.52,5.61,-22.47,-1.6,-1.6
110,-6.95,7.25,-22.10,-2.5,-5.0
111,-5.94,5.96,-22.79,-1.5,-1.1
112,-4.88,3.94,-23.38,0.7,4.4
113,-4.38,4.64,-23.59,2.3,3.4
114,-3.70,7.34,-22.77,2.2,-2.6
115,-4.30,8.39,-22.45,0.4,-4.8
116,-4.78,6.61,-22.98,-1.7,0.0
117,-4.61,4.98,-23.55,-2.5,4.8
118,-4.02,5.82,-23.22,-1.4,2.6
119,-3.03,8.51,-22.53,0.7,-3.5
120,-2.05,8.95,-22.47,2.3,-4.4
121,-1.70,7.30,-23.27,2.2,1.1
122,-2.29,5.61,-23.52,0.4,5.0
123,-2.76,7.11,-23.07,-1.7,1.6
124,-2.65,9.62,-22.35,-2.5,-4.1
125,-1.97,9.55,-22.39,-1.4,-3.8
126,-0.71,7.39,-23.23,0.7,2.1
127,0.37,6.34,-23.74,2.3,4.9
128,0.45,8.27,-23.07,2.2,0.5
129,0.22,10.17,-22.26,0.3,-4.7
130,-0.35,9.63,-22.60,-1.7,-3.0
131,-0.41,7.37,-23.30,-2.5,3.0
132,0.49,6.77,-23.77,-1.4,4.6
133,1.87,9.13,-23.04,0.8,-0.6
134,2.75,10.82,-22.03,2.3,-4.9
135,3.06,9.30,-22.59,2.1,-2.1
136,2.78,7.35,-23.44,0.3,3.8
137,2.12,6.96,-23.86,-1.8,4.1
138,2.12,9.49,-22.88,-2.5,-1.6
139,2.90,10.81,-22.44,-1.3,-5.0
140,4.43,9.02,-22.74,0.8,-1.1
141,5.32,6.83,-23.25,2.4,4.4
142,5.49,7.11,-23.36,2.1,3.4
143,4.91,9.40,-22.45,0.3,-2.6
144,4.70,10.45,-22.04,-1.8,-4.8
145,4.74,8.33,-23.38,-2.5,0.0
146,5.43,6.46,-23.67,-1.3,4.8
147,6.63,7.07,-23.47,0.9,2.6
148,7.47,9.13,-22.44,2.4,-3.5
149,7.86,9.64,-22.09,2.1,-4.4
150,7.37,7.10,-23.06,0.2,1.1
151,6.90,5.64,-23.60,-1.8,5.0
152,6.89,6.68,-23.61,-2.5,1.6
153,7.53,8.90,-22.53,-1.3,-4.2
154,8.76,8.69,-22.27,0.9,-3.8
155,9.61,5.93,-22.85,2.4,2.1
156,9.63,4.51,-23.11,2.1,4.9
157,9.18,6.15,-22.88,0.2,0.5
158,8.65,8.20,-22.71,-1.8,-4.7
159,8.84,7.23,-23.26,-2.5,-3.0
160,9.53,4.46,-23.71,-1.2,3.0
161,10.49,3.64,-23.35,0.9,4.6
162,11.18,5.53,-22.33,2.4,-0.6
163,11.45,7.06,-21.96,2.0,-4.9
164,10.44,5.47,-22.77,0.1,-2.1
165,9.78,2.99,-23.48,-1.9,3.8
166,9.93,2.45,-23.81,-2.5,4.1
167,10.69,4.57,-23.11,-1.2,-1.6
168,11.58,5.65,-22.44,1.0,-5.0
169,12.51,3.80,-22.61,2.4,-1.0
170,12.19,1.31,-22.81,2.0,4.4
171,11.76,1.48,-23.10,0.1,3.4
172,10.79,3.38,-23.17,-1.9,-2.6
173,10.72,4.26,-23.23,-2.5,-4.8
174,11.51,1.74,-23.25,-1.2,0.0
175,12.02,-0.40,-22.76,1.0,4.8
176,12.87,0.14,-22.51,2.4,2.6
177,12.85,2.19,-22.39,2.0,-3.5
178,11.90,2.51,-23.04,0.1,-4.4
179,11.20,0.01,-23.51,-1.9,1.1
180,10.88,-2.05,-23.51,-2.4,5.0
181,11.48,-1.05,-23.30,-1.1,1.6
182,12.34,0.89,-22.57,1.1,-4.2
183,12.87,0.65,-22.65,2.4,-3.8
184,12.78,-2.26,-22.57,2.0,2.1
185,11.95,-3.62,-23.01,0.0,4.9
186,10.94,-2.12,-23.30,-2.0,0.5
187,10.60,-0.33,-23.57,-2.4,-4.7
188,10.97,-1.30,-23.41,-1.1,-3.0
189,11.98,-4.04,-22.61,1.1,3.0
190,12.04,-4.94,-22.21,2.4,4.6
191,11.89,-3.25,-22.79,1.9,-0.6
192,11.09,-1.63,-23.17,-0.0,-4.9
193,10.06,-2.95,-23.39,-2.0,-2.1
194,9.65,-5.85,-23.29,-2.4,3.8
195,10.14,-6.13,-22.65,-1.0,4.1
196,10.78,-4.40,-22.94,1.1,-1.6
197,11.31,-3.11,-22.75,2.5,-5.0
198,10.82,-4.77,-22.68,1.9,-1.0
199,9.63,-7.34,-22.20,-0.1,4.4
200,8.64,-7.48,-22.67,-2.0,3.4
201,8.34,-5.13,-23.70,-2.4,-2.6
202,8.43,-4.31,-23.59,-1.0,-4.8
203,9.15,-6.65,-22.86,1.2,0.0
204,9.60,-8.71,-21.80,2.5,4.8
205,8.87,-8.11,-22.44,1.9,2.6
206,7.83,-5.84,-23.29,-0.1,-3.5
207,6.97,-5.75,-23.60,-2.0,-4.4
208,6.39,-7.88,-23.16,-2.4,1.1
209,6.56,-9.69,-22.27,-1.0,5.0
210,7.17,-8.59,-22.61,1.2,1.6
211,7.44,-6.67,-23.38,2.5,-4.2
212,6.85,-6.73,-23.35,1.9,-3.8
213,5.50,-9.11,-22.72,-0.2,2.1
214,4.49,-10.33,-22.22,-2.1,4.9
215,4.27,-8.79,-23.05,-2.4,0.5
216,4.28,-6.89,-23.67,-0.9,-4.7
217,5.00,-7.63,-23.45,1.2,-3.0
218,5.00,-10.23,-22.32,2.5,3.1
219,4.36,-11.10,-22.21,1.8,4.6
220,3.34,-8.91,-23.03,-0.2,-0.6
221,1.97,-7.22,-23.69,-2.1,-4.9
222,1.48,-8.53,-23.61,-2.4,-2.1
223,2.11,-10.80,-22.43,-0.9,3.8
224,2.50,-10.94,-22.11,1.3,4.1
225,2.75,-8.56,-23.12,2.5,-1.6
226,2.07,-7.20,-23.53,1.8,-5.0
227,0.59,-8.86,-23.16,-0.2,-1.0
228,-0.27,-11.09,-22.23,-2.1,4.4
229,-0.69,-10.60,-22.38,-2.4,3.4
230,-0.62,-8.33,-23.48,-0.8,-2.6
231,-0.18,-7.29,-23.80,1.3,-4.8
232,-0.06,-9.37,-23.07,2.5,0.0
233,-0.54,-10.70,-22.08,1.8,4.8
234,-1.73,-10.04,-22.69,-0.3,2.5
235,-2.80,-7.52,-23.42,-2.1,-3.5
236,-3.20,-6.89,-23.42,-2.4,-4.4
237,-2.59,-9.26,-22.71,-0.8,1.1
238,-2.32,-10.70,-22.27,1.4,5.0
239,-2.33,-9.03,-22.55,2.5,1.6
240,-2.58,-6.34,-23.49,1.7,-4.2
241,-4.05,-6.52,-23.45,-0.3,-3.8
242,-4.83,-8.91,-22.76,-2.1,2.1
243,-5.00,-9.56,-22.02,-2.3,4.9
244,-4.96,-7.77,-23.02,-0.8,0.5
245,-4.19,-5.48,-23.65,1.4,-4.7
246,-4.17,-5.98,-23.53,2.5,-3.0
247,-4.74,-8.10,-22.72,1.7,3.1
248,-5.78,-8.71,-22.20,-0.4,4.6
249,-6.56,-6.24,-23.05,-2.2,-0.6
250,-7.05,-4.22,-23.19,-2.3,-4.9
251,-6.43,-5.31,-23.03,-0.7,-2.1
252,-5.87,-7.67,-22.76,1.4,3.8
253,-5.72,-7.32,-22.92,2.5,4.1
254,-6.01,-4.68,-23.24,1.7,-1.6
255,-7.38,-3.30,-23.36,-0.4,-5.0
256,-8.04,-4.47,-22.73,-2.2,-1.0
257,-8.20,-6.31,-22.27,-2.3,4.4
258,-7.88,-5.46,-22.40,-0.7,3.4
259,-7.00,-2.95,-23.43,1.5,-2.6
260,-6.78,-1.58,-23.63,2.5,-4.8
261,-7.02,-3.53,-23.22,1.6,0.0
262,-7.98,-4.77,-22.65,-0.4,4.8
263,-8.83,-3.46,-22.39,-2.2,2.5
264,-9.29,-1.05,-22.48,-2.3,-3.5
265,-8.57,-0.28,-23.25,-0.6,-4.4
266,-7.43,-2.39,-23.07,1.5,1.1
267,-7.13,-3.89,-23.29,2.5,5.0
268,-7.58,-2.03,-23.18,1.6,1.6
269,-8.59,0.92,-22.99,-0.5,-4.2
270,-9.27,0.99,-22.50,-2.2,-3.8
271,-9.19,-1.08,-22.57,-2.3,2.1
272,-8.53,-2.07,-22.77,-0.6,4.9
273,-7.62,-0.01,-23.11,1.5,0.5
274,-7.07,2.58,-23.29,2.5,-4.7
275,-7.46,2.27,-23.07,1.6,-3.0
276,-8.31,-0.04,-22.92,-0.5,3.1
277,-8.78,-0.13,-22.87,-2.2,4.6
278,-8.59,2.35,-22.54,-2.3,-0.6
279,-7.90,4.29,-22.80,-0.6,-4.9
280,-6.99,3.60,-23.29,1.6,-2.1
281,-6.56,1.35,-23.52,2.5,3.8
282,-6.72,1.30,-23.15,1.6,4.1
283,-7.42,4.02,-23.04,-0.6,-1.6
284,-7.76,5.64,-22.24,-2.3,-5.0
285,-7.47,4.39,-22.79,-2.2,-1.0
286,-6.91,2.46,-23.04,-0.5,4.4
287,-5.88,3.09,-23.41,1.6,3.4
288,-5.08,5.72,-22.97,2.5,-2.6
289,-5.24,6.95,-22.66,1.5,-4.8
290,-5.88,5.33,-22.79,-0.6,0.0
291,-6.51,3.74,-23.18,-2.3,4.8
292,-6.24,4.68,-23.16,-2.2,2.5
293,-5.18,7.49,-22.82,-0.5,-3.5
294,-4.18,8.06,-22.62,1.6,-4.4
295,-3.32,5.81,-23.30,2.5,1.1
296,-3.85,4.50,-23.50,1.5,5.0
297,-3.96,6.40,-23.14,-0.7,1.6
298,-4.58,8.61,-22.50,-2.3,-4.2
299,-3.97,8.83,-22.44,-2.2,-3.8
300,-2.90,6.35,-23.17,-0.4,2.1
301,-2.06,5.32,-23.58,1.7,4.9
302,-1.44,7.63,-23.25,2.5,0.5
303,-1.38,9.62,-22.31,1.4,-4.7
304,-2.00,9.24,-22.46,-0.7,-3.0
305,-2.23,6.83,-23.09,-2.3,3.1
306,-1.93,6.26,-23.44,-2.2,4.6
307,-0.79,8.33,-22.93,-0.4,-0.6
308,0.35,10.22,-22.17,1.7,-4.9
309,0.93,9.26,-22.79,2.5,-2.1
310,1.17,6.94,-23.45,1.4,3.8
311,0.51,7.01,-23.58,-0.7,4.1
312,0.28,9.32,-23.06,-2.3,-1.6
313,0.65,10.50,-22.08,-2.2,-5.0
314,1.72,9.08,-23.15,-0.4,-1.0
315,2.62,6.78,-23.58,1.7,4.4
316,3.37,7.59,-23.29,2.5,3.4
317,3.44,9.64,-22.54,1.4,-2.6
318,2.91,10.55,-22.24,-0.8,-4.8
319,2.75,8.45,-23.11,-2.3,0.0
320,3.22,6.49,-23.80,-2.1,4.8
321,4.12,7.42,-23.27,-0.3,2.5
322,5.30,10.03,-22.24,1.7,-3.5
323,5.94,10.21,-22.09,2.5,-4.4
324,5.66,8.09,-22.98,1.3,1.1
325,5.46,6.02,-23.59,-0.8,5.0
326,5.13,7.54,-23.69,-2.4,1.5
327,5.46,9.65,-22.59,-2.1,-4.2
328,6.52,9.33,-22.47,-0.3,-3.8
329,7.64,7.12,-23.06,1.8,2.1
330,8.51,5.54,-23.26,2.5,4.9
331,8.21,7.12,-22.81,1.3,0.5
332,7.53,9.12,-22.47,-0.9,-4.7
333,7.34,8.32,-22.88,-2.4,-3.0
334,7.60,5.88,-23.88,-2.1,3.1
335,8.39,4.76,-23.54,-0.2,4.6
336,9.72,6.93,-22.67,1.8,-0.6
337,10.34,8.30,-21.86,2.5,-4.9
338,9.84,7.09,-22.64,1.3,-2.1
339,9.43,4.49,-23.27,-0.9,3.8
340,8.86,3.89,-23.64,-2.4,4.1
341,9.30,6.09,-23.34,-2.1,-1.6
342,10.32,6.99,-22.55,-0.2,-5.0
343,11.36,5.36,-22.50,1.8,-1.0
344,11.72,3.04,-22.69,2.5,4.4
345,11.43,3.06,-23.13,1.2,3.4
346,10.61,5.17,-22.91,-0.9,-2.6
347,10.35,5.96,-23.12,-2.4,-4.8
348,10.51,3.61,-23.45,-2.0,0.1
349,11.54,1.47,-23.19,-0.1,4.8
350,12.16,1.74,-22.81,1.9,2.5
351,12.78,4.09,-22.27,2.5,-3.5
352,12.21,4.26,-22.49,1.2,-4.4
353,11.66,1.69,-23.27,-1.0,1.1
354,11.11,-0.10,-23.47,-2.4,5.0
355,11.22,0.91,-23.40,-2.0,1.5
356,12.04,2.92,-23.10,-0.1,-4.2
357,12.97,2.36,-22.55,1.9,-3.8
358,13.00,-0.31,-22.57,2.5,2.1
359,12.53,-1.55,-22.73,1.2,4.9
360,11.73,-0.37,-23.12,-1.0,0.5
361,10.94,1.67,-23.53,-2.4,-4.7
362,11.15,0.43,-23.56,-2.0,-3.0
363,11.94,-2.30,-22.96,-0.1,3.1
364,12.84,-3.19,-22.45,1.9,4.6
365,12.83,-1.42,-22.49,2.4,-0.6
366,12.27,0.20,-22.93,1.1,-4.9
367,11.26,-1.39,-23.13,-1.0,-2.0
368,10.50,-4.06,-23.16,-2.4,3.8
369,10.76,-4.57,-23.24,-2.0,4.1
370,11.13,-2.52,-23.12,-0.0,-1.7
371,11.82,-1.33,-22.80,1.9,-5.0
372,12.02,-3.37,-22.51,2.4,-1.0
373,11.32,-5.69,-22.47,1.1,4.4
374,10.44,-5.84,-23.03,-1.1,3.4
375,9.80,-3.36,-23.42,-2.4,-2.6
376,9.50,-2.78,-23.54,-1.9,-4.8
377,10.29,-5.15,-22.81,0.0,0.1
378,10.80,-7.42,-21.82,2.0,4.8
379,10.72,-6.47,-22.38,2.4,2.5
380,9.82,-4.38,-23.04,1.1,-3.5
381,8.73,-4.30,-23.74,-1.1,-4.4
382,7.78,-6.69,-23.37,-2.4,1.1
383,8.08,-8.47,-22.57,-1.9,5.0
384,8.70,-7.39,-22.76,0.1,1.5
385,9.02,-5.31,-23.11,2.0,-4.2
386,8.79,-5.73,-23.12,2.4,-3.8
387,8.39,-8.14,-22.66,1.0,2.2
388,6.96,-9.79,-22.40,-1.2,4.9
389,6.27,-7.99,-23.06,-2.5,0.5
390,5.93,-6.00,-23.74,-1.9,-4.7
391,6.20,-7.02,-23.15,0.1,-3.0
392,6.81,-9.35,-22.09,2.0,3.1
393,6.73,-10.11,-21.94,2.4,4.6
394,5.76,-8.25,-22.94,1.0,-0.6
395,4.51,-6.71,-23.93,-1.2,-4.9
396,3.74,-7.97,-23.60,-2.5,-2.0
397,3.45,-10.35,-22.33,-1.9,3.8
398,4.03,-10.60,-22.37,0.1,4.1
399,4.24,-8.15,-23.07,2.0,-1.7
400,4.17,-6.96,-23.46,2.4,-5.0
401,3.58,-8.70,-23.04,0.9,-1.0
402,2.35,-11.04,-22.24,-1.2,4.4
403,1.20,-10.77,-22.46,-2.5,3.4
404,1.26,-8.43,-23.41,-1.8,-2.6
405,1.81,-7.52,-23.74,0.2,-4.8
406,2.29,-9.46,-22.86,2.1,0.1
407,1.95,-11.20,-22.06,2.4,4.8
408,0.98,-10.27,-22.54,0.9,2.5
409,-0.49,-7.83,-23.61,-1.3,-3.5
410,-0.96,-7.19,-23.48,-2.5,-4.4
411,-1.48,-9.52,-22.77,-1.8,1.1
412,-0.88,-11.24,-21.99,0.2,5.0
413,-0.42,-9.68,-22.77,2.1,1.5
414,-0.45,-7.59,-23.49,2.4,-4.2
415,-1.60,-7.39,-23.48,0.9,-3.8
416,-2.66,-9.91,-22.53,-1.3,2.2
417,-3.51,-10.72,-22.12,-2.5,4.9
418,-3.72,-8.63,-22.65,-1.8,0.5
419,-3.10,-6.56,-23.80,0.3,-4.7
420,-2.67,-7.17,-23.51,2.1,-3.0
421,-2.58,-9.21,-22.55,2.4,3.1
422,-3.82,-9.67,-22.43,0.8,4.6
423,-4.96,-7.44,-22.99,-1.3,-0.6
424,-5.29,-5.57,-23.39,-2.5,-4.9
425,-5.47,-6.72,-23.01,-1.7,-2.0
426,-4.81,-8.75,-22.55,0.3,3.9
427,-4.38,-8.77,-22.58,2.1,4.1
428,-4.74,-6.07,-23.49,2.3,-1.7
429,-5.47,-4.45,-23.35,0.8,-5.0
430,-6.68,-5.86,-23.17,-1.4,-1.0
431,-7.38,-7.79,-22.33,-2.5,4.4
432,-7.20,-7.28,-22.35,-1.7,3.4
433,-6.48,-4.58,-23.19,0.4,-2.6
434,-6.08,-3.35,-23.54,2.2,-4.8
435,-6.05,-5.02,-23.06,2.3,0.1
436,-7.00,-6.74,-22.82,0.7,4.8
437,-7.83,-5.65,-22.66,-1.4,2.5
438,-8.57,-2.80,-22.90,-2.5,-3.5
439,-8.35,-2.19,-23.04,-1.7,-4.4
440,-7.60,-4.23,-23.04,0.4,1.1
441,-7.13,-5.27,-22.79,2.2,5.0
442,-6.95,-3.65,-23.28,2.3,1.5
443,-7.70,-1.26,-23.54,0.7,-4.2
444,-8.83,-0.78,-22.87,-1.4,-3.8
445,-8.98,-3.09,-22.40,-2.5,2.2
446,-8.69,-3.67,-22.48,-1.7,4.9
447,-7.94,-1.77,-22.84,0.4,0.5
448,-7.52,0.59,-23.32,2.2,-4.7
449,-7.44,0.52,-23.25,2.3,-3.0
450,-8.10,-1.63,-22.87,0.7,3.1
451,-8.90,-1.92,-22.54,-1.5,4.6
452,-9.29,0.22,-22.58,-2.5,-0.6
453,-8.70,2.51,-22.46,-1.6,-4.9
454,-8.00,1.28,-23.23,0.5,-2.0
455,-6.99,-0.46,-23.17,2.2,3.9
456,-7.07,-0.36,-23.27,2.3,4.1
457,-7.60,2.28,-23.14,0.6,-1.7
458,-8.57,3.90,-22.55,-1.5,-5.0
459,-8.51,2.48,-22.84,-2.5,-1.0
460,-8.44,0.74,-22.71,-1.6,4.5
461,-7.26,1.36,-23.15,0.5,3.4
462,-6.19,4.31,-22.99,2.2,-2.6
463,-6.09,5.30,-22.89,2.3,-4.8
464,-6.67,3.87,-23.34,0.6,0.1
465,-7.45,2.07,-23.09,-1.5,4.8
466,-7.59,3.21,-22.97,-2.5,2.5
467,-6.94,6.04,-22.54,-1.6,-3.5
468,-5.88,6.65,-22.71,0.6,-4.4
469,-5.04,4.41,-23.12,2.3,1.1
470,-4.60,3.21,-23.34,2.2,5.0
471,-5.15,4.69,-23.13,0.5,1.5
472,-5.82,7.47,-22.28,-1.6,-4.2
473,-6.01,7.61,-22.28,-2.5,-3.8
474,-5.08,5.33,-23.39,-1.5,2.2
475,-3.95,4.49,-23.73,0.6,4.9
476,-3.29,6.35,-23.09,2.3,0.5
477,-3.03,8.83,-22.56,2.2,-4.7
478,-3.24,8.13,-22.78,0.5,-3.0
479,-3.82,5.93,-23.19,-1.6,3.1
480,-4.14,5.38,-23.41,-2.5,4.6
481,-2.98,7.83,-23.04,-1.5,-0.6
482,-2.42,9.86,-22.24,0.6,-4.9
483,-1.21,8.76,-22.67,2.3,-2.0
484,-0.50,6.41,-23.59,2.2,3.9
485,-1.03,6.25,-23.58,0.5,4.1
486,-1.75,8.79,-22.87,-1.6,-1.7
487,-1.80,10.13,-22.10,-2.5,-5.0
488,-0.86,8.78,-22.78,-1.5,-1.0
489,0.43,6.71,-23.34,0.7,4.5
490,1.38,7.21,-23.49,2.3,3.4
491,1.78,9.82,-22.89,2.2,-2.6
492,1.39,10.40,-22.15,0.4,-4.8
493,0.81,8.50,-23.21,-1.7,0.1
494,0.80,7.05,-23.86,-2.5,4.8
495,1.57,7.67,-23.44,-1.4,2.5
496,2.97,10.36,-22.40,0.7,-3.5
497,3.88,10.40,-21.94,2.3,-4.4
498,4.11,8.33,-23.05,2.2,1.1
499,3.88,6.63,-23.75,0.4,5.0
500,3.49,7.79,-23.31,-1.7,1.5
501,3.25,10.14,-22.23,-2.5,-4.2
502,4.12,9.97,-22.60,-1.4,-3.8
503,5.33,7.58,-23.26,0.8,2.2
504,6.17,6.57,-23.37,2.3,4.9
505,6.49,7.94,-22.93,2.1,0.5
506,6.20,9.93,-22.14,0.3,-4.7
507,5.59,9.30,-22.69,-1.7,-3.0
508,5.56,6.64,-23.67,-2.5,3.1
509,6.46,6.20,-23.61,-1.4,4.6
510,7.40,8.17,-22.83,0.8,-0.6
511,8.39,9.45,-21.95,2.4,-4.9
512,8.71,8.14,-22.42,2.1,-2.0
513,8.38,5.81,-23.38,0.3,3.9
514,7.87,5.42,-23.54,-1.8,4.1
515,7.69,7.50,-23.05,-2.5,-1.7
516,8.28,8.60,-22.67,-1.3,-5.0
517,9.62,6.81,-22.68,0.8,-1.0
518,10.32,4.31,-22.89,2.4,4.5
519,10.44,4.58,-22.94,2.1,3.4
520,10.03,6.78,-22.79,0.2,-2.6
521,9.24,7.53,-22.80,-1.8,-4.8
522,9.27,5.10,-23.32,-2.5,0.1
523,10.04,2.94,-23.77,-1.3,4.8
524,11.25,3.65,-23.16,0.9,2.5
525,11.74,5.69,-22.22,2.4,-3.5
526,11.78,5.76,-22.12,2.1,-4.4
527,11.15,3.23,-22.99,0.2,1.2
528,10.51,1.46,-23.78,-1.8,5.0
529,10.36,2.65,-23.61,-2.5,1.5
530,11.00,4.90,-22.83,-1.2,-4.2
531,12.07,4.32,-22.63,0.9,-3.8
532,12.54,1.67,-22.40,2.4,2.2
533,12.58,0.14,-22.75,2.1,4.9
534,11.82,1.74,-23.11,0.2,0.5
535,11.39,3.65,-23.16,-1.9,-4.7
536,11.01,2.35,-23.29,-2.5,-3.0
537,11.57,-0.50,-23.38,-1.2,3.1
538,12.51,-1.28,-22.72,1.0,4.6
539,13.06,0.72,-22.48,2.4,-0.6
