// Samples for the tests, each spread evenly through its crop. A name ends in its number of fruit.

// 300 fruit, of which two thirds are 125 ± 10 g and one third 85 ± 8 g.
pub const blended_300 = """
  64.4 67.6 69.3 70.5 71.4 72.2 72.9 73.5 74.0 74.5 75.0 75.4 75.8 76.2 76.5 76.9 77.2 77.5 77.8
  78.1 78.4 78.7 79.0 79.2 79.5 79.7 80.0 80.2 80.5 80.7 80.9 81.1 81.4 81.6 81.8 82.0 82.2 82.5
  82.7 82.9 83.1 83.3 83.5 83.7 83.9 84.1 84.3 84.5 84.7 84.9 85.1 85.3 85.5 85.7 85.9 86.1 86.3
  86.5 86.7 86.9 87.1 87.3 87.5 87.8 88.0 88.2 88.4 88.6 88.8 89.1 89.3 89.5 89.8 90.0 90.3 90.5
  90.8 91.0 91.3 91.6 91.9 92.1 92.4 92.8 93.1 93.4 93.8 94.1 94.5 94.9 95.3 95.8 96.3 96.8 97.4
  98.0 98.7 99.4 100.2 101.1 102.0 102.9 103.8 104.7 105.4 106.1 106.8 107.4 107.9 108.4 108.9 109.3
  109.7 110.1 110.5 110.8 111.1 111.5 111.8 112.1 112.3 112.6 112.9 113.1 113.4 113.6 113.9 114.1
  114.3 114.5 114.7 115.0 115.2 115.4 115.6 115.8 115.9 116.1 116.3 116.5 116.7 116.8 117.0 117.2
  117.4 117.5 117.7 117.9 118.0 118.2 118.3 118.5 118.6 118.8 118.9 119.1 119.2 119.4 119.5 119.7
  119.8 120.0 120.1 120.3 120.4 120.5 120.7 120.8 120.9 121.1 121.2 121.3 121.5 121.6 121.7 121.9
  122.0 122.1 122.3 122.4 122.5 122.7 122.8 122.9 123.0 123.2 123.3 123.4 123.6 123.7 123.8 123.9
  124.1 124.2 124.3 124.4 124.6 124.7 124.8 124.9 125.1 125.2 125.3 125.4 125.6 125.7 125.8 125.9
  126.1 126.2 126.3 126.4 126.6 126.7 126.8 127.0 127.1 127.2 127.3 127.5 127.6 127.7 127.9 128.0
  128.1 128.3 128.4 128.5 128.7 128.8 128.9 129.1 129.2 129.3 129.5 129.6 129.7 129.9 130.0 130.2
  130.3 130.5 130.6 130.8 130.9 131.1 131.2 131.4 131.5 131.7 131.8 132.0 132.1 132.3 132.5 132.6
  132.8 133.0 133.2 133.3 133.5 133.7 133.9 134.1 134.2 134.4 134.6 134.8 135.0 135.3 135.5 135.7
  135.9 136.1 136.4 136.6 136.9 137.1 137.4 137.7 138.0 138.3 138.6 138.9 139.2 139.6 139.9 140.3
  140.8 141.2 141.7 142.2 142.8 143.5 144.2 145.0 146.1 147.4 149.3 153.1
  """

// 1,000 fruit of the same blend.
pub const blended_1000 = """
  61.3 64.1 65.5 66.5 67.3 67.9 68.5 69.0 69.4 69.8 70.1 70.5 70.8 71.0 71.3 71.6 71.8 72.0 72.3
  72.5 72.7 72.9 73.0 73.2 73.4 73.6 73.7 73.9 74.0 74.2 74.3 74.5 74.6 74.8 74.9 75.0 75.2 75.3
  75.4 75.5 75.7 75.8 75.9 76.0 76.1 76.2 76.3 76.4 76.6 76.7 76.8 76.9 77.0 77.1 77.2 77.3 77.4
  77.4 77.5 77.6 77.7 77.8 77.9 78.0 78.1 78.2 78.3 78.3 78.4 78.5 78.6 78.7 78.8 78.8 78.9 79.0
  79.1 79.2 79.2 79.3 79.4 79.5 79.5 79.6 79.7 79.8 79.8 79.9 80.0 80.1 80.1 80.2 80.3 80.3 80.4
  80.5 80.6 80.6 80.7 80.8 80.8 80.9 81.0 81.0 81.1 81.2 81.2 81.3 81.4 81.4 81.5 81.6 81.6 81.7
  81.8 81.8 81.9 82.0 82.0 82.1 82.2 82.2 82.3 82.4 82.4 82.5 82.5 82.6 82.7 82.7 82.8 82.9 82.9
  83.0 83.0 83.1 83.2 83.2 83.3 83.4 83.4 83.5 83.5 83.6 83.7 83.7 83.8 83.8 83.9 84.0 84.0 84.1
  84.1 84.2 84.3 84.3 84.4 84.4 84.5 84.6 84.6 84.7 84.7 84.8 84.9 84.9 85.0 85.0 85.1 85.2 85.2
  85.3 85.3 85.4 85.5 85.5 85.6 85.7 85.7 85.8 85.8 85.9 86.0 86.0 86.1 86.1 86.2 86.3 86.3 86.4
  86.4 86.5 86.6 86.6 86.7 86.7 86.8 86.9 86.9 87.0 87.1 87.1 87.2 87.2 87.3 87.4 87.4 87.5 87.6
  87.6 87.7 87.7 87.8 87.9 87.9 88.0 88.1 88.1 88.2 88.3 88.3 88.4 88.5 88.5 88.6 88.7 88.7 88.8
  88.9 88.9 89.0 89.1 89.1 89.2 89.3 89.3 89.4 89.5 89.5 89.6 89.7 89.8 89.8 89.9 90.0 90.0 90.1
  90.2 90.3 90.3 90.4 90.5 90.6 90.6 90.7 90.8 90.9 91.0 91.0 91.1 91.2 91.3 91.4 91.4 91.5 91.6
  91.7 91.8 91.9 92.0 92.0 92.1 92.2 92.3 92.4 92.5 92.6 92.7 92.8 92.9 93.0 93.1 93.2 93.3 93.4
  93.5 93.6 93.7 93.8 93.9 94.0 94.1 94.2 94.3 94.5 94.6 94.7 94.8 94.9 95.1 95.2 95.3 95.5 95.6
  95.7 95.9 96.0 96.2 96.3 96.5 96.6 96.8 97.0 97.1 97.3 97.5 97.7 97.8 98.0 98.2 98.4 98.7 98.9
  99.1 99.3 99.6 99.8 100.0 100.3 100.5 100.8 101.1 101.3 101.6 101.9 102.2 102.4 102.7 103.0 103.3
  103.5 103.8 104.0 104.3 104.5 104.8 105.0 105.2 105.5 105.7 105.9 106.1 106.3 106.5 106.7 106.9
  107.0 107.2 107.4 107.5 107.7 107.9 108.0 108.2 108.3 108.5 108.6 108.7 108.9 109.0 109.1 109.3
  109.4 109.5 109.6 109.8 109.9 110.0 110.1 110.2 110.3 110.4 110.5 110.6 110.7 110.9 111.0 111.1
  111.1 111.2 111.3 111.4 111.5 111.6 111.7 111.8 111.9 112.0 112.1 112.2 112.2 112.3 112.4 112.5
  112.6 112.6 112.7 112.8 112.9 113.0 113.0 113.1 113.2 113.3 113.3 113.4 113.5 113.6 113.6 113.7
  113.8 113.8 113.9 114.0 114.1 114.1 114.2 114.3 114.3 114.4 114.5 114.5 114.6 114.6 114.7 114.8
  114.8 114.9 115.0 115.0 115.1 115.1 115.2 115.3 115.3 115.4 115.4 115.5 115.6 115.6 115.7 115.7
  115.8 115.9 115.9 116.0 116.0 116.1 116.1 116.2 116.2 116.3 116.4 116.4 116.5 116.5 116.6 116.6
  116.7 116.7 116.8 116.8 116.9 116.9 117.0 117.0 117.1 117.2 117.2 117.3 117.3 117.4 117.4 117.5
  117.5 117.6 117.6 117.7 117.7 117.8 117.8 117.8 117.9 117.9 118.0 118.0 118.1 118.1 118.2 118.2
  118.3 118.3 118.4 118.4 118.5 118.5 118.6 118.6 118.7 118.7 118.7 118.8 118.8 118.9 118.9 119.0
  119.0 119.1 119.1 119.1 119.2 119.2 119.3 119.3 119.4 119.4 119.5 119.5 119.5 119.6 119.6 119.7
  119.7 119.8 119.8 119.8 119.9 119.9 120.0 120.0 120.1 120.1 120.1 120.2 120.2 120.3 120.3 120.4
  120.4 120.4 120.5 120.5 120.6 120.6 120.6 120.7 120.7 120.8 120.8 120.9 120.9 120.9 121.0 121.0
  121.1 121.1 121.1 121.2 121.2 121.3 121.3 121.3 121.4 121.4 121.5 121.5 121.5 121.6 121.6 121.7
  121.7 121.7 121.8 121.8 121.9 121.9 121.9 122.0 122.0 122.1 122.1 122.1 122.2 122.2 122.3 122.3
  122.3 122.4 122.4 122.4 122.5 122.5 122.6 122.6 122.6 122.7 122.7 122.8 122.8 122.8 122.9 122.9
  122.9 123.0 123.0 123.1 123.1 123.1 123.2 123.2 123.3 123.3 123.3 123.4 123.4 123.4 123.5 123.5
  123.6 123.6 123.6 123.7 123.7 123.7 123.8 123.8 123.9 123.9 123.9 124.0 124.0 124.1 124.1 124.1
  124.2 124.2 124.2 124.3 124.3 124.4 124.4 124.4 124.5 124.5 124.5 124.6 124.6 124.7 124.7 124.7
  124.8 124.8 124.8 124.9 124.9 125.0 125.0 125.0 125.1 125.1 125.1 125.2 125.2 125.3 125.3 125.3
  125.4 125.4 125.4 125.5 125.5 125.6 125.6 125.6 125.7 125.7 125.7 125.8 125.8 125.9 125.9 125.9
  126.0 126.0 126.0 126.1 126.1 126.2 126.2 126.2 126.3 126.3 126.4 126.4 126.4 126.5 126.5 126.5
  126.6 126.6 126.7 126.7 126.7 126.8 126.8 126.8 126.9 126.9 127.0 127.0 127.0 127.1 127.1 127.2
  127.2 127.2 127.3 127.3 127.3 127.4 127.4 127.5 127.5 127.5 127.6 127.6 127.7 127.7 127.7 127.8
  127.8 127.9 127.9 127.9 128.0 128.0 128.0 128.1 128.1 128.2 128.2 128.2 128.3 128.3 128.4 128.4
  128.4 128.5 128.5 128.6 128.6 128.6 128.7 128.7 128.8 128.8 128.8 128.9 128.9 129.0 129.0 129.0
  129.1 129.1 129.2 129.2 129.3 129.3 129.3 129.4 129.4 129.5 129.5 129.5 129.6 129.6 129.7 129.7
  129.8 129.8 129.8 129.9 129.9 130.0 130.0 130.1 130.1 130.1 130.2 130.2 130.3 130.3 130.4 130.4
  130.4 130.5 130.5 130.6 130.6 130.7 130.7 130.7 130.8 130.8 130.9 130.9 131.0 131.0 131.1 131.1
  131.2 131.2 131.2 131.3 131.3 131.4 131.4 131.5 131.5 131.6 131.6 131.7 131.7 131.8 131.8 131.8
  131.9 131.9 132.0 132.0 132.1 132.1 132.2 132.2 132.3 132.3 132.4 132.4 132.5 132.5 132.6 132.6
  132.7 132.7 132.8 132.8 132.9 132.9 133.0 133.0 133.1 133.1 133.2 133.2 133.3 133.4 133.4 133.5
  133.5 133.6 133.6 133.7 133.7 133.8 133.8 133.9 134.0 134.0 134.1 134.1 134.2 134.2 134.3 134.4
  134.4 134.5 134.5 134.6 134.7 134.7 134.8 134.8 134.9 135.0 135.0 135.1 135.1 135.2 135.3 135.3
  135.4 135.5 135.5 135.6 135.7 135.7 135.8 135.9 135.9 136.0 136.1 136.1 136.2 136.3 136.3 136.4
  136.5 136.6 136.6 136.7 136.8 136.9 136.9 137.0 137.1 137.2 137.3 137.3 137.4 137.5 137.6 137.7
  137.7 137.8 137.9 138.0 138.1 138.2 138.3 138.4 138.5 138.5 138.6 138.7 138.8 138.9 139.0 139.1
  139.2 139.3 139.4 139.6 139.7 139.8 139.9 140.0 140.1 140.2 140.4 140.5 140.6 140.7 140.9 141.0
  141.1 141.3 141.4 141.6 141.7 141.9 142.0 142.2 142.4 142.5 142.7 142.9 143.1 143.3 143.5 143.7
  143.9 144.1 144.4 144.6 144.9 145.2 145.5 145.8 146.1 146.5 146.9 147.3 147.8 148.4 149.0 149.7
  150.6 151.7 153.4 156.7
  """

// 300 fruit of 120 ± 5 g, with 2% near 70 g.
pub const runty_300 = """
  63.1 66.6 68.9 71.1 73.4 76.9 105.4 107.2 108.1 108.7 109.2 109.6 109.9 110.2 110.5 110.8 111.0
  111.2 111.4 111.6 111.7 111.9 112.1 112.2 112.3 112.5 112.6 112.7 112.9 113.0 113.1 113.2 113.3
  113.4 113.5 113.6 113.7 113.8 113.9 114.0 114.1 114.1 114.2 114.3 114.4 114.5 114.5 114.6 114.7
  114.8 114.8 114.9 115.0 115.1 115.1 115.2 115.3 115.3 115.4 115.5 115.5 115.6 115.7 115.7 115.8
  115.8 115.9 116.0 116.0 116.1 116.1 116.2 116.2 116.3 116.4 116.4 116.5 116.5 116.6 116.6 116.7
  116.7 116.8 116.8 116.9 116.9 117.0 117.0 117.1 117.1 117.2 117.2 117.3 117.3 117.4 117.4 117.5
  117.5 117.6 117.6 117.7 117.7 117.8 117.8 117.9 117.9 118.0 118.0 118.1 118.1 118.1 118.2 118.2
  118.3 118.3 118.4 118.4 118.5 118.5 118.6 118.6 118.6 118.7 118.7 118.8 118.8 118.9 118.9 118.9
  119.0 119.0 119.1 119.1 119.2 119.2 119.3 119.3 119.3 119.4 119.4 119.5 119.5 119.6 119.6 119.6
  119.7 119.7 119.8 119.8 119.9 119.9 119.9 120.0 120.0 120.1 120.1 120.1 120.2 120.2 120.3 120.3
  120.4 120.4 120.4 120.5 120.5 120.6 120.6 120.7 120.7 120.7 120.8 120.8 120.9 120.9 121.0 121.0
  121.1 121.1 121.1 121.2 121.2 121.3 121.3 121.4 121.4 121.4 121.5 121.5 121.6 121.6 121.7 121.7
  121.8 121.8 121.9 121.9 121.9 122.0 122.0 122.1 122.1 122.2 122.2 122.3 122.3 122.4 122.4 122.5
  122.5 122.6 122.6 122.7 122.7 122.8 122.8 122.9 122.9 123.0 123.0 123.1 123.1 123.2 123.2 123.3
  123.3 123.4 123.4 123.5 123.5 123.6 123.6 123.7 123.8 123.8 123.9 123.9 124.0 124.0 124.1 124.2
  124.2 124.3 124.3 124.4 124.5 124.5 124.6 124.7 124.7 124.8 124.9 124.9 125.0 125.1 125.2 125.2
  125.3 125.4 125.5 125.5 125.6 125.7 125.8 125.9 125.9 126.0 126.1 126.2 126.3 126.4 126.5 126.6
  126.7 126.8 126.9 127.0 127.1 127.3 127.4 127.5 127.7 127.8 127.9 128.1 128.3 128.4 128.6 128.8
  129.0 129.2 129.5 129.8 130.1 130.4 130.8 131.3 131.9 132.8 134.6
  """

// 100 fruit of 110 ± 18 g.
pub const broad_100 = """
  63.6 70.9 74.7 77.4 79.5 81.2 82.7 84.1 85.3 86.4 87.4 88.4 89.3 90.1 91.0 91.7 92.5 93.2 93.9
  94.5 95.2 95.8 96.4 97.0 97.6 98.1 98.7 99.2 99.8 100.3 100.8 101.3 101.8 102.3 102.8 103.3 103.8
  104.3 104.7 105.2 105.7 106.1 106.6 107.1 107.5 108.0 108.4 108.9 109.3 109.8 110.2 110.7 111.1
  111.6 112.0 112.5 112.9 113.4 113.9 114.3 114.8 115.3 115.7 116.2 116.7 117.2 117.7 118.2 118.7
  119.2 119.7 120.2 120.8 121.3 121.9 122.4 123.0 123.6 124.2 124.8 125.5 126.1 126.8 127.5 128.3
  129.0 129.9 130.7 131.6 132.6 133.6 134.7 135.9 137.3 138.8 140.5 142.6 145.3 149.1 156.4
  """

// 300 fruit of 110 ± 18 g.
pub const broad_300 = """
  57.2 63.6 66.9 69.2 70.9 72.4 73.6 74.7 75.7 76.6 77.4 78.1 78.8 79.5 80.1 80.7 81.2 81.8 82.3
  82.7 83.2 83.7 84.1 84.5 84.9 85.3 85.7 86.0 86.4 86.8 87.1 87.4 87.8 88.1 88.4 88.7 89.0 89.3
  89.6 89.9 90.1 90.4 90.7 91.0 91.2 91.5 91.7 92.0 92.2 92.5 92.7 92.9 93.2 93.4 93.6 93.9 94.1
  94.3 94.5 94.7 95.0 95.2 95.4 95.6 95.8 96.0 96.2 96.4 96.6 96.8 97.0 97.2 97.4 97.6 97.8 98.0
  98.1 98.3 98.5 98.7 98.9 99.1 99.2 99.4 99.6 99.8 100.0 100.1 100.3 100.5 100.6 100.8 101.0 101.2
  101.3 101.5 101.7 101.8 102.0 102.2 102.3 102.5 102.7 102.8 103.0 103.1 103.3 103.5 103.6 103.8
  103.9 104.1 104.3 104.4 104.6 104.7 104.9 105.1 105.2 105.4 105.5 105.7 105.8 106.0 106.1 106.3
  106.4 106.6 106.7 106.9 107.1 107.2 107.4 107.5 107.7 107.8 108.0 108.1 108.3 108.4 108.6 108.7
  108.9 109.0 109.2 109.3 109.5 109.6 109.8 109.9 110.1 110.2 110.4 110.5 110.7 110.8 111.0 111.1
  111.3 111.4 111.6 111.7 111.9 112.0 112.2 112.3 112.5 112.6 112.8 112.9 113.1 113.3 113.4 113.6
  113.7 113.9 114.0 114.2 114.3 114.5 114.6 114.8 114.9 115.1 115.3 115.4 115.6 115.7 115.9 116.1
  116.2 116.4 116.5 116.7 116.9 117.0 117.2 117.3 117.5 117.7 117.8 118.0 118.2 118.3 118.5 118.7
  118.8 119.0 119.2 119.4 119.5 119.7 119.9 120.0 120.2 120.4 120.6 120.8 120.9 121.1 121.3 121.5
  121.7 121.9 122.0 122.2 122.4 122.6 122.8 123.0 123.2 123.4 123.6 123.8 124.0 124.2 124.4 124.6
  124.8 125.0 125.3 125.5 125.7 125.9 126.1 126.4 126.6 126.8 127.1 127.3 127.5 127.8 128.0 128.3
  128.5 128.8 129.0 129.3 129.6 129.9 130.1 130.4 130.7 131.0 131.3 131.6 131.9 132.2 132.6 132.9
  133.2 133.6 134.0 134.3 134.7 135.1 135.5 135.9 136.3 136.8 137.3 137.7 138.2 138.8 139.3 139.9
  140.5 141.2 141.9 142.6 143.4 144.3 145.3 146.4 147.6 149.1 150.8 153.1 156.4 162.8
  """

// Has `copies` fruit of each whole weight from `lightest` to `heaviest`.
pub fn level(lightest: Int, heaviest: Int, copies: Int) -> Text {
  List.filled_by(heaviest - lightest + 1, i => "{lightest + i} ").join("").repeat(copies)
}
