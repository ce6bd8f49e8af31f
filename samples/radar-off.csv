seconds,x,y,z,pitch,roll
0,11.63,-0.24,-22.99,0.0,0.0
1,12.15,-2.75,-22.45,2.0,4.8
2,12.28,-2.23,-22.40,2.4,2.6
3,11.83,0.08,-22.93,1.1,-3.4
4,10.89,0.11,-23.46,-1.1,-4.4
5,10.34,-2.38,-23.13,-2.4,1.1
6,10.44,-4.34,-22.93,-1.9,5.0
7,11.14,-3.13,-22.95,0.0,1.6
8,11.82,-1.15,-22.67,2.0,-4.1
9,11.87,-1.84,-22.63,2.4,-3.8
10,11.18,-4.26,-22.63,1.0,2.1
11,10.30,-5.80,-22.77,-1.1,4.9
12,9.57,-4.46,-23.44,-2.5,0.5
13,9.49,-2.26,-23.62,-1.9,-4.6
14,10.26,-3.39,-23.23,0.1,-3.0
15,10.58,-6.04,-22.39,2.0,3.0
16,10.82,-7.20,-22.12,2.4,4.6
17,10.12,-5.12,-23.04,1.0,-0.5
18,8.73,-3.76,-23.51,-1.2,-4.9
19,8.17,-5.13,-23.69,-2.5,-2.1
20,8.22,-7.68,-22.86,-1.9,3.8
21,8.55,-8.26,-22.36,0.1,4.1
22,9.02,-6.14,-22.99,2.0,-1.6
23,9.10,-5.02,-23.16,2.4,-5.0
24,8.46,-6.73,-22.84,1.0,-1.1
25,7.11,-9.25,-22.47,-1.2,4.4
26,6.00,-9.02,-22.78,-2.5,3.4
27,6.15,-6.72,-23.61,-1.8,-2.6
28,6.52,-6.09,-23.69,0.2,-4.8
29,7.21,-8.22,-22.60,2.1,0.0
30,7.11,-10.25,-21.89,2.4,4.8
31,5.97,-9.40,-22.63,0.9,2.6
32,5.05,-7.42,-23.71,-1.3,-3.4
33,4.13,-6.79,-23.73,-2.5,-4.4
34,4.04,-9.43,-23.11,-1.8,1.1
35,4.59,-11.12,-22.02,0.2,5.0
36,4.84,-9.86,-22.67,2.1,1.6
37,4.69,-7.54,-23.42,2.4,-4.1
38,3.90,-7.70,-23.38,0.9,-3.8
39,2.45,-10.24,-22.91,-1.3,2.1
40,1.78,-11.26,-22.22,-2.5,4.9
41,1.67,-9.79,-22.97,-1.8,0.5
42,2.18,-7.84,-23.57,0.3,-4.6
43,2.67,-8.49,-23.36,2.1,-3.0
44,2.39,-10.78,-22.33,2.4,3.0
45,1.43,-11.58,-22.25,0.8,4.6
46,0.06,-9.39,-22.98,-1.3,-0.5
47,-0.68,-7.78,-23.71,-2.5,-4.9
48,-0.56,-8.70,-23.41,-1.8,-2.1
49,-0.29,-11.36,-22.44,0.3,3.8
50,0.13,-11.27,-22.14,2.1,4.1
51,-0.00,-8.84,-23.13,2.4,-1.6
52,-1.19,-7.62,-23.70,0.8,-5.0
53,-2.01,-8.98,-23.26,-1.4,-1.1
54,-3.09,-10.94,-22.22,-2.5,4.4
55,-3.05,-10.71,-22.17,-1.7,3.4
56,-2.55,-8.09,-23.17,0.3,-2.6
57,-2.29,-7.17,-23.56,2.1,-4.8
58,-2.58,-8.68,-23.12,2.3,0.0
59,-3.55,-10.71,-22.21,0.8,4.8
60,-4.57,-9.70,-22.35,-1.4,2.6
61,-5.61,-7.19,-23.29,-2.5,-3.4
62,-5.09,-6.80,-23.47,-1.7,-4.4
63,-4.90,-8.68,-22.80,0.4,1.1
64,-4.27,-9.80,-22.47,2.2,5.0
65,-4.49,-8.30,-22.87,2.3,1.6
66,-5.48,-5.78,-23.67,0.7,-4.1
67,-6.33,-5.84,-23.30,-1.4,-3.8
68,-7.18,-7.90,-22.22,-2.5,2.1
69,-7.14,-8.93,-22.05,-1.7,4.9
70,-6.62,-7.14,-22.88,0.4,0.5
71,-6.06,-4.44,-23.82,2.2,-4.6
72,-6.52,-4.97,-23.54,2.3,-3.0
73,-6.83,-7.14,-22.70,0.7,3.0
74,-8.00,-7.60,-22.25,-1.5,4.6
75,-8.81,-5.18,-22.79,-2.5,-0.6
76,-8.53,-3.13,-23.02,-1.6,-4.9
77,-7.91,-3.83,-23.30,0.5,-2.1
78,-7.12,-6.06,-22.91,2.2,3.8
79,-7.30,-5.80,-22.83,2.3,4.1
80,-8.05,-3.63,-23.29,0.6,-1.6
81,-8.93,-1.74,-23.13,-1.5,-5.0
82,-9.63,-3.08,-22.58,-2.5,-1.1
83,-9.24,-4.79,-22.53,-1.6,4.4
84,-8.39,-4.29,-22.90,0.5,3.4
85,-7.66,-1.49,-23.43,2.2,-2.6
86,-7.92,-0.32,-23.25,2.3,-4.8
87,-8.45,-1.85,-23.07,0.6,0.0
88,-9.36,-3.53,-22.48,-1.5,4.8
89,-9.83,-2.30,-22.31,-2.5,2.6
90,-9.29,0.54,-23.00,-1.6,-3.4
91,-8.42,1.19,-23.12,0.5,-4.4
92,-7.92,-0.66,-23.18,2.2,1.1
93,-7.78,-2.06,-23.23,2.3,5.0
94,-8.41,-0.38,-23.19,0.6,1.6
95,-9.37,2.21,-22.61,-1.6,-4.1
96,-9.32,2.23,-22.44,-2.5,-3.8
97,-9.13,0.40,-22.63,-1.5,2.1
98,-8.02,-0.50,-23.20,0.6,4.9
99,-7.54,1.59,-23.18,2.3,0.5
100,-7.29,4.08,-22.97,2.2,-4.7
101,-7.77,3.75,-22.93,0.5,-3.0
102,-8.62,1.36,-22.77,-1.6,3.0
103,-8.76,1.12,-22.71,-2.5,4.6
104,-8.25,3.72,-22.68,-1.5,-0.6
105,-7.18,5.46,-22.56,0.6,-4.9
106,-6.40,4.60,-23.11,2.3,-2.1
107,-6.06,2.55,-23.43,2.2,3.8
108,-6.62,2.69,-23.16,0.5,4.1
109,-7.12,5.21,-22.46,-1.6,-1.6
110,-7.55,6.85,-22.11,-2.5,-5.0
111,-6.54,5.56,-22.78,-1.5,-1.1
112,-5.48,3.54,-23.35,0.7,4.4
113,-4.98,4.24,-23.59,2.3,3.4
114,-4.30,6.95,-22.81,2.2,-2.6
115,-4.90,7.99,-22.49,0.4,-4.8
116,-5.38,6.21,-22.96,-1.7,0.0
117,-5.21,4.58,-23.49,-2.5,4.8
118,-4.62,5.42,-23.19,-1.4,2.6
119,-3.63,8.11,-22.57,0.7,-3.5
120,-2.64,8.55,-22.52,2.3,-4.4
121,-2.30,6.90,-23.29,2.2,1.1
122,-2.89,5.21,-23.49,0.4,5.0
123,-3.36,6.71,-23.04,-1.7,1.6
124,-3.24,9.22,-22.35,-2.5,-4.1
125,-2.57,9.15,-22.41,-1.4,-3.8
126,-1.31,6.99,-23.22,0.7,2.1
127,-0.23,5.94,-23.73,2.3,4.9
128,-0.15,7.87,-23.09,2.2,0.5
129,-0.38,9.77,-22.30,0.3,-4.7
130,-0.95,9.23,-22.60,-1.7,-3.0
131,-1.01,6.98,-23.25,-2.5,3.0
132,-0.11,6.37,-23.73,-1.4,4.6
133,1.27,8.73,-23.05,0.8,-0.6
134,2.15,10.42,-22.09,2.3,-4.9
135,2.46,8.91,-22.63,2.1,-2.1
136,2.18,6.95,-23.42,0.3,3.8
137,1.52,6.56,-23.82,-1.8,4.1
138,1.52,9.09,-22.86,-2.5,-1.6
139,2.30,10.41,-22.46,-1.3,-5.0
140,3.83,8.62,-22.75,0.8,-1.1
141,4.72,6.43,-23.24,2.4,4.4
142,4.89,6.71,-23.36,2.1,3.4
143,4.31,9.00,-22.47,0.3,-2.6
144,4.10,10.05,-22.06,-1.8,-4.8
145,4.14,7.93,-23.36,-2.5,0.0
146,4.83,6.07,-23.62,-1.3,4.8
147,6.03,6.67,-23.46,0.9,2.6
148,6.87,8.74,-22.49,2.4,-3.5
149,7.26,9.25,-22.14,2.1,-4.4
150,6.77,6.70,-23.05,0.2,1.1
151,6.30,5.24,-23.55,-1.8,5.0
152,6.29,6.28,-23.57,-2.5,1.6
153,6.93,8.50,-22.54,-1.3,-4.2
154,8.16,8.29,-22.31,0.9,-3.8
155,9.01,5.53,-22.86,2.4,2.1
156,9.03,4.11,-23.09,2.1,4.9
157,8.58,5.75,-22.88,0.2,0.5
158,8.05,7.80,-22.73,-1.8,-4.7
159,8.24,6.83,-23.26,-2.5,-3.0
160,8.93,4.06,-23.68,-1.2,3.0
161,9.89,3.24,-23.33,0.9,4.6
162,10.58,5.13,-22.36,2.4,-0.6
163,10.85,6.66,-22.02,2.0,-4.9
164,9.84,5.07,-22.78,0.1,-2.1
165,9.18,2.59,-23.43,-1.9,3.8
166,9.33,2.05,-23.75,-2.5,4.1
167,10.09,4.17,-23.11,-1.2,-1.6
168,10.98,5.25,-22.49,1.0,-5.0
169,11.92,3.40,-22.64,2.4,-1.0
170,11.59,0.91,-22.80,2.0,4.4
171,11.16,1.08,-23.08,0.1,3.4
172,10.19,2.98,-23.17,-1.9,-2.6
173,10.12,3.86,-23.24,-2.5,-4.8
174,10.91,1.34,-23.24,-1.2,0.0
175,11.42,-0.80,-22.74,1.0,4.8
176,12.27,-0.26,-22.52,2.4,2.6
177,12.25,1.79,-22.43,2.0,-3.5
178,11.30,2.12,-23.07,0.1,-4.4
179,10.60,-0.39,-23.49,-1.9,1.1
180,10.29,-2.44,-23.45,-2.4,5.0
181,10.88,-1.45,-23.28,-1.1,1.6
182,11.74,0.49,-22.61,1.1,-4.2
183,12.28,0.25,-22.71,2.4,-3.8
184,12.18,-2.66,-22.58,2.0,2.1
185,11.35,-4.02,-22.98,0.0,4.9
186,10.34,-2.52,-23.28,-2.0,0.5
187,10.00,-0.73,-23.58,-2.4,-4.7
188,10.37,-1.70,-23.42,-1.1,-3.0
189,11.38,-4.44,-22.60,1.1,3.0
190,11.44,-5.34,-22.21,2.4,4.6
191,11.29,-3.65,-22.82,1.9,-0.6
192,10.49,-2.03,-23.20,-0.0,-4.9
193,9.46,-3.35,-23.38,-2.0,-2.1
194,9.05,-6.25,-23.24,-2.4,3.8
195,9.54,-6.53,-22.61,-1.0,4.1
196,10.18,-4.80,-22.96,1.1,-1.6
197,10.71,-3.51,-22.81,2.5,-5.0
198,10.22,-5.17,-22.70,1.9,-1.0
199,9.03,-7.74,-22.17,-0.1,4.4
200,8.04,-7.88,-22.63,-2.0,3.4
201,7.74,-5.53,-23.69,-2.4,-2.6
202,7.83,-4.71,-23.61,-1.0,-4.8
203,8.55,-7.05,-22.88,1.2,0.0
204,9.00,-9.11,-21.79,2.5,4.8
205,8.27,-8.51,-22.44,1.9,2.6
206,7.23,-6.24,-23.31,-0.1,-3.5
207,6.38,-6.15,-23.61,-2.0,-4.4
208,5.79,-8.28,-23.12,-2.4,1.1
209,5.96,-10.09,-22.23,-1.0,5.0
210,6.57,-8.99,-22.61,1.2,1.6
211,6.84,-7.07,-23.43,2.5,-4.2
212,6.25,-7.13,-23.40,1.9,-3.8
213,4.90,-9.51,-22.71,-0.2,2.1
214,3.89,-10.72,-22.17,-2.1,4.9
215,3.67,-9.19,-23.02,-2.4,0.5
216,3.68,-7.29,-23.69,-0.9,-4.7
217,4.40,-8.03,-23.49,1.2,-3.0
218,4.40,-10.63,-22.32,2.5,3.1
219,3.76,-11.50,-22.19,1.8,4.6
220,2.74,-9.31,-23.03,-0.2,-0.6
221,1.37,-7.62,-23.71,-2.1,-4.9
222,0.88,-8.94,-23.60,-2.4,-2.1
223,1.51,-11.20,-22.39,-0.9,3.8
224,1.90,-11.34,-22.10,1.3,4.1
225,2.15,-8.96,-23.16,2.5,-1.6
226,1.47,-7.60,-23.59,1.8,-5.0
227,-0.01,-9.26,-23.16,-0.2,-1.0
228,-0.87,-11.48,-22.17,-2.1,4.4
229,-1.29,-11.00,-22.33,-2.4,3.4
230,-1.22,-8.73,-23.49,-0.8,-2.6
231,-0.78,-7.69,-23.84,1.3,-4.8
232,-0.66,-9.77,-23.09,2.5,0.0
233,-1.14,-11.10,-22.06,1.8,4.8
234,-2.33,-10.44,-22.67,-0.3,2.5
235,-3.40,-7.92,-23.42,-2.1,-3.5
236,-3.80,-7.29,-23.43,-2.4,-4.4
237,-3.19,-9.66,-22.69,-0.8,1.1
238,-2.92,-11.10,-22.24,1.4,5.0
239,-2.93,-9.43,-22.56,2.5,1.6
240,-3.18,-6.74,-23.54,1.7,-4.2
241,-4.65,-6.92,-23.47,-0.3,-3.8
242,-5.43,-9.31,-22.72,-2.1,2.1
243,-5.60,-9.95,-21.96,-2.3,4.9
244,-5.56,-8.17,-23.01,-0.8,0.5
245,-4.79,-5.87,-23.70,1.4,-4.7
246,-4.77,-6.38,-23.58,2.5,-3.0
247,-5.34,-8.50,-22.72,1.7,3.1
248,-6.38,-9.11,-22.16,-0.4,4.6
249,-7.16,-6.64,-23.03,-2.2,-0.6
250,-7.65,-4.62,-23.20,-2.3,-4.9
251,-7.03,-5.71,-23.03,-0.7,-2.1
252,-6.47,-8.07,-22.75,1.4,3.8
253,-6.32,-7.72,-22.91,2.5,4.1
254,-6.61,-5.08,-23.27,1.7,-1.6
255,-7.98,-3.69,-23.39,-0.4,-5.0
256,-8.64,-4.87,-22.71,-2.2,-1.0
257,-8.80,-6.71,-22.22,-2.3,4.4
258,-8.48,-5.86,-22.37,-0.7,3.4
259,-7.60,-3.35,-23.46,1.5,-2.6
260,-7.38,-1.98,-23.69,2.5,-4.8
261,-7.62,-3.93,-23.23,1.6,0.0
262,-8.58,-5.17,-22.61,-0.4,4.8
263,-9.43,-3.86,-22.35,-2.2,2.5
264,-9.89,-1.45,-22.48,-2.3,-3.5
265,-9.17,-0.68,-23.28,-0.6,-4.4
266,-8.03,-2.79,-23.08,1.5,1.1
267,-7.73,-4.29,-23.28,2.5,5.0
268,-8.18,-2.43,-23.19,1.6,1.6
269,-9.19,0.53,-23.02,-0.5,-4.2
270,-9.87,0.59,-22.51,-2.2,-3.8
271,-9.78,-1.48,-22.53,-2.3,2.1
272,-9.13,-2.47,-22.73,-0.6,4.9
273,-8.22,-0.41,-23.12,1.5,0.5
274,-7.67,2.18,-23.35,2.5,-4.7
275,-8.06,1.87,-23.11,1.6,-3.0
276,-8.91,-0.44,-22.89,-0.5,3.1
277,-9.38,-0.53,-22.81,-2.2,4.6
278,-9.19,1.95,-22.52,-2.3,-0.6
279,-8.50,3.89,-22.83,-0.6,-4.9
280,-7.59,3.20,-23.32,1.6,-2.1
281,-7.16,0.95,-23.52,2.5,3.8
282,-7.32,0.90,-23.14,1.6,4.1
283,-8.02,3.62,-23.04,-0.6,-1.6
284,-8.36,5.24,-22.25,-2.3,-5.0
285,-8.07,3.99,-22.77,-2.2,-1.0
286,-7.51,2.06,-23.00,-0.5,4.4
287,-6.48,2.69,-23.41,1.6,3.4
288,-5.67,5.32,-23.01,2.5,-2.6
289,-5.84,6.55,-22.71,1.5,-4.8
290,-6.48,4.93,-22.78,-0.6,0.0
291,-7.11,3.34,-23.12,-2.3,4.8
292,-6.84,4.28,-23.12,-2.2,2.5
293,-5.78,7.09,-22.84,-0.5,-3.5
294,-4.78,7.66,-22.66,1.6,-4.4
295,-3.92,5.41,-23.32,2.5,1.1
296,-4.45,4.10,-23.48,1.5,5.0
297,-4.56,6.00,-23.12,-0.7,1.6
298,-5.18,8.21,-22.50,-2.3,-4.2
299,-4.57,8.43,-22.45,-2.2,-3.8
300,-3.50,5.95,-23.15,-0.4,2.1
301,-2.65,4.92,-23.56,1.7,4.9
302,-2.04,7.23,-23.27,2.5,0.5
303,-1.98,9.22,-22.36,1.4,-4.7
304,-2.60,8.84,-22.47,-0.7,-3.0
305,-2.83,6.43,-23.05,-2.3,3.1
306,-2.53,5.87,-23.38,-2.2,4.6
307,-1.39,7.93,-22.93,-0.4,-0.6
308,-0.25,9.82,-22.22,1.7,-4.9
309,0.33,8.86,-22.83,2.5,-2.1
310,0.57,6.54,-23.44,1.4,3.8
311,-0.09,6.61,-23.55,-0.7,4.1
312,-0.32,8.92,-23.05,-2.3,-1.6
313,0.05,10.10,-22.10,-2.2,-5.0
314,1.12,8.68,-23.16,-0.4,-1.0
315,2.02,6.38,-23.56,1.7,4.4
316,2.78,7.19,-23.29,2.5,3.4
317,2.84,9.24,-22.57,1.4,-2.6
318,2.31,10.15,-22.27,-0.8,-4.8
319,2.16,8.05,-23.08,-2.3,0.0
320,2.62,6.10,-23.74,-2.1,4.8
321,3.52,7.02,-23.25,-0.3,2.5
322,4.70,9.63,-22.28,1.7,-3.5
323,5.34,9.81,-22.15,2.5,-4.4
324,5.06,7.69,-22.99,1.3,1.1
325,4.86,5.62,-23.54,-0.8,5.0
326,4.53,7.14,-23.66,-2.4,1.5
327,4.86,9.25,-22.60,-2.1,-4.2
328,5.92,8.93,-22.50,-0.3,-3.8
329,7.04,6.72,-23.07,1.8,2.1
330,7.91,5.14,-23.25,2.5,4.9
331,7.61,6.72,-22.82,1.3,0.5
332,6.93,8.73,-22.49,-0.9,-4.7
333,6.74,7.92,-22.87,-2.4,-3.0
334,7.00,5.48,-23.84,-2.1,3.1
335,7.79,4.36,-23.51,-0.2,4.6
336,9.12,6.53,-22.70,1.8,-0.6
337,9.74,7.91,-21.92,2.5,-4.9
338,9.24,6.69,-22.66,1.3,-2.1
339,8.83,4.09,-23.23,-0.9,3.8
340,8.26,3.49,-23.59,-2.4,4.1
341,8.70,5.69,-23.33,-2.1,-1.6
342,9.72,6.59,-22.58,-0.2,-5.0
343,10.76,4.96,-22.53,1.8,-1.0
344,11.12,2.64,-22.68,2.5,4.4
345,10.83,2.66,-23.12,1.2,3.4
346,10.01,4.77,-22.92,-0.9,-2.6
347,9.75,5.56,-23.13,-2.4,-4.8
348,9.91,3.21,-23.43,-2.0,0.1
349,10.94,1.07,-23.15,-0.1,4.8
350,11.56,1.34,-22.81,1.9,2.5
351,12.18,3.70,-22.32,2.5,-3.5
352,11.61,3.86,-22.54,1.2,-4.4
353,11.06,1.29,-23.25,-1.0,1.1
354,10.51,-0.50,-23.41,-2.4,5.0
355,10.62,0.52,-23.37,-2.0,1.5
356,11.44,2.53,-23.12,-0.1,-4.2
357,12.37,1.96,-22.59,1.9,-3.8
358,12.41,-0.71,-22.58,2.5,2.1
359,11.93,-1.94,-22.71,1.2,4.9
360,11.13,-0.77,-23.10,-1.0,0.5
361,10.34,1.27,-23.53,-2.4,-4.7
362,10.55,0.02,-23.56,-2.0,-3.0
363,11.34,-2.70,-22.93,-0.1,3.1
364,12.24,-3.59,-22.44,1.9,4.6
365,12.23,-1.82,-22.52,2.4,-0.6
366,11.67,-0.20,-22.98,1.1,-4.9
367,10.66,-1.79,-23.13,-1.0,-2.0
368,9.90,-4.46,-23.11,-2.4,3.8
369,10.16,-4.96,-23.19,-2.0,4.1
370,10.53,-2.92,-23.13,-0.0,-1.7
371,11.22,-1.73,-22.85,1.9,-5.0
372,11.42,-3.77,-22.55,2.4,-1.0
373,10.72,-6.09,-22.45,1.1,4.4
374,9.84,-6.24,-23.00,-1.1,3.4
375,9.20,-3.76,-23.41,-2.4,-2.6
376,8.90,-3.18,-23.56,-1.9,-4.8
377,9.69,-5.55,-22.81,0.0,0.1
378,10.20,-7.82,-21.80,2.0,4.8
379,10.12,-6.87,-22.39,2.4,2.5
380,9.22,-4.78,-23.07,1.1,-3.5
381,8.13,-4.70,-23.76,-1.1,-4.4
382,7.18,-7.09,-23.34,-2.4,1.1
383,7.48,-8.86,-22.52,-1.9,5.0
384,8.10,-7.79,-22.75,0.1,1.5
385,8.42,-5.70,-23.16,2.0,-4.2
386,8.19,-6.13,-23.17,2.4,-3.8
387,7.79,-8.54,-22.66,1.0,2.2
388,6.36,-10.19,-22.35,-1.2,4.9
389,5.67,-8.39,-23.03,-2.5,0.5
390,5.33,-6.40,-23.75,-1.9,-4.7
391,5.60,-7.42,-23.17,0.1,-3.0
392,6.21,-9.75,-22.09,2.0,3.1
393,6.13,-10.51,-21.93,2.4,4.6
394,5.16,-8.65,-22.95,1.0,-0.6
395,3.91,-7.11,-23.95,-1.2,-4.9
396,3.14,-8.37,-23.59,-2.5,-2.0
397,2.85,-10.75,-22.28,-1.9,3.8
398,3.43,-11.00,-22.34,0.1,4.1
399,3.64,-8.55,-23.10,2.0,-1.7
400,3.57,-7.36,-23.52,2.4,-5.0
401,2.98,-9.10,-23.06,0.9,-1.0
402,1.75,-11.43,-22.19,-1.2,4.4
403,0.60,-11.17,-22.41,-2.5,3.4
404,0.66,-8.83,-23.41,-1.8,-2.6
405,1.21,-7.92,-23.77,0.2,-4.8
406,1.69,-9.86,-22.88,2.1,0.1
407,1.35,-11.60,-22.05,2.4,4.8
408,0.38,-10.67,-22.53,0.9,2.5
409,-1.09,-8.23,-23.63,-1.3,-3.5
410,-1.56,-7.59,-23.48,-2.5,-4.4
411,-2.08,-9.92,-22.75,-1.8,1.1
412,-1.48,-11.64,-21.96,0.2,5.0
413,-1.02,-10.08,-22.78,2.1,1.5
414,-1.05,-7.99,-23.54,2.4,-4.2
415,-2.20,-7.79,-23.52,0.9,-3.8
416,-3.26,-10.31,-22.50,-1.3,2.2
417,-4.11,-11.11,-22.06,-2.5,4.9
418,-4.32,-9.03,-22.63,-1.8,0.5
419,-3.70,-6.96,-23.83,0.3,-4.7
420,-3.27,-7.57,-23.55,2.1,-3.0
421,-3.18,-9.61,-22.55,2.4,3.1
422,-4.42,-10.07,-22.40,0.8,4.6
423,-5.56,-7.84,-22.98,-1.3,-0.6
424,-5.89,-5.97,-23.39,-2.5,-4.9
425,-6.07,-7.12,-23.00,-1.7,-2.0
426,-5.41,-9.15,-22.53,0.3,3.9
427,-4.98,-9.17,-22.57,2.1,4.1
428,-5.34,-6.46,-23.53,2.3,-1.7
429,-6.07,-4.85,-23.39,0.8,-5.0
430,-7.28,-6.26,-23.16,-1.4,-1.0
431,-7.98,-8.19,-22.27,-2.5,4.4
432,-7.80,-7.68,-22.31,-1.7,3.4
433,-7.08,-4.98,-23.22,0.4,-2.6
434,-6.68,-3.75,-23.60,2.2,-4.8
435,-6.65,-5.42,-23.08,2.3,0.1
436,-7.60,-7.14,-22.80,0.7,4.8
437,-8.43,-6.05,-22.63,-1.4,2.5
438,-9.17,-3.20,-22.90,-2.5,-3.5
439,-8.95,-2.59,-23.05,-1.7,-4.4
440,-8.20,-4.63,-23.04,0.4,1.1
441,-7.73,-5.67,-22.78,2.2,5.0
442,-7.55,-4.05,-23.30,2.3,1.5
443,-8.30,-1.66,-23.57,0.7,-4.2
444,-9.43,-1.18,-22.88,-1.4,-3.8
445,-9.58,-3.49,-22.36,-2.5,2.2
446,-9.29,-4.06,-22.43,-1.7,4.9
447,-8.54,-2.17,-22.84,0.4,0.5
448,-8.12,0.20,-23.38,2.2,-4.7
449,-8.04,0.12,-23.29,2.3,-3.0
450,-8.70,-2.03,-22.85,0.7,3.1
451,-9.50,-2.32,-22.49,-1.5,4.6
452,-9.89,-0.18,-22.56,-2.5,-0.6
453,-9.30,2.11,-22.48,-1.6,-4.9
454,-8.60,0.88,-23.25,0.5,-2.0
455,-7.59,-0.86,-23.16,2.2,3.9
456,-7.67,-0.76,-23.27,2.3,4.1
457,-8.20,1.88,-23.16,0.6,-1.7
458,-9.17,3.50,-22.57,-1.5,-5.0
459,-9.11,2.08,-22.82,-2.5,-1.0
460,-9.04,0.34,-22.66,-1.6,4.5
461,-7.86,0.96,-23.13,0.5,3.4
462,-6.79,3.91,-23.04,2.2,-2.6
463,-6.69,4.90,-22.94,2.3,-4.8
464,-7.27,3.47,-23.34,0.6,0.1
465,-8.05,1.67,-23.04,-1.5,4.8
466,-8.19,2.81,-22.93,-2.5,2.5
467,-7.54,5.64,-22.55,-1.6,-3.5
468,-6.48,6.25,-22.74,0.6,-4.4
469,-5.64,4.01,-23.14,2.3,1.1
470,-5.20,2.81,-23.33,2.2,5.0
471,-5.75,4.29,-23.13,0.5,1.5
472,-6.42,7.07,-22.30,-1.6,-4.2
473,-6.61,7.21,-22.28,-2.5,-3.8
474,-5.68,4.93,-23.36,-1.5,2.2
475,-4.55,4.09,-23.70,0.6,4.9
476,-3.89,5.95,-23.11,2.3,0.5
477,-3.63,8.44,-22.62,2.2,-4.7
478,-3.84,7.73,-22.80,0.5,-3.0
479,-4.42,5.53,-23.15,-1.6,3.1
480,-4.74,4.99,-23.35,-2.5,4.6
481,-3.58,7.43,-23.03,-1.5,-0.6
482,-3.02,9.47,-22.28,0.6,-4.9
483,-1.81,8.36,-22.70,2.3,-2.0
484,-1.10,6.01,-23.59,2.2,3.9
485,-1.63,5.86,-23.56,0.5,4.1
486,-2.35,8.39,-22.86,-1.6,-1.7
487,-2.40,9.73,-22.10,-2.5,-5.0
488,-1.46,8.38,-22.77,-1.5,-1.0
489,-0.17,6.31,-23.31,0.7,4.5
490,0.78,6.81,-23.49,2.3,3.4
491,1.18,9.42,-22.93,2.2,-2.6
492,0.79,10.01,-22.18,0.4,-4.8
493,0.21,8.10,-23.19,-1.7,0.1
494,0.20,6.65,-23.80,-2.5,4.8
495,0.97,7.27,-23.41,-1.4,2.5
496,2.37,9.96,-22.43,0.7,-3.5
497,3.28,10.01,-22.00,2.3,-4.4
498,3.51,7.93,-23.07,2.2,1.1
499,3.28,6.24,-23.72,0.4,5.0
500,2.89,7.39,-23.28,-1.7,1.5
501,2.65,9.74,-22.23,-2.5,-4.2
502,3.52,9.57,-22.62,-1.4,-3.8
503,4.73,7.18,-23.26,0.8,2.2
504,5.57,6.17,-23.36,2.3,4.9
505,5.89,7.54,-22.95,2.1,0.5
506,5.60,9.53,-22.18,0.3,-4.7
507,4.99,8.90,-22.69,-1.7,-3.0
508,4.96,6.24,-23.62,-2.5,3.1
509,5.87,5.81,-23.56,-1.4,4.6
510,6.80,7.77,-22.84,0.8,-0.6
511,7.79,9.05,-22.01,2.4,-4.9
512,8.11,7.74,-22.46,2.1,-2.0
513,7.78,5.41,-23.35,0.3,3.9
514,7.27,5.03,-23.50,-1.8,4.1
515,7.09,7.10,-23.04,-2.5,-1.7
516,7.68,8.20,-22.69,-1.3,-5.0
517,9.02,6.41,-22.69,0.8,-1.0
518,9.72,3.91,-22.88,2.4,4.5
519,9.84,4.18,-22.94,2.1,3.4
520,9.43,6.38,-22.82,0.2,-2.6
521,8.64,7.13,-22.82,-1.8,-4.8
522,8.67,4.70,-23.29,-2.5,0.1
523,9.44,2.55,-23.73,-1.3,4.8
524,10.65,3.25,-23.15,0.9,2.5
525,11.14,5.29,-22.27,2.4,-3.5
526,11.18,5.36,-22.17,2.1,-4.4
527,10.55,2.83,-22.99,0.2,1.2
528,9.91,1.06,-23.72,-1.8,5.0
529,9.76,2.25,-23.57,-2.5,1.5
530,10.40,4.50,-22.85,-1.2,-4.2
531,11.47,3.92,-22.67,0.9,-3.8
532,11.94,1.27,-22.41,2.4,2.2
533,11.98,-0.26,-22.73,2.1,4.9
534,11.22,1.34,-23.11,0.2,0.5
535,10.79,3.25,-23.17,-1.9,-4.7
536,10.41,1.95,-23.29,-2.5,-3.0
537,10.97,-0.90,-23.34,-1.2,3.1
538,11.91,-1.68,-22.70,1.0,4.6
539,12.46,0.32,-22.51,2.4,-0.6
