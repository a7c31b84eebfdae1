// The secrets that come with the page. outline.stet says how to read them. Their seaweed and
// bubbles are part of the picture, and keep its strips as busy as the doodled ones.

pub const duck = """
  gold M 57 52 C 60 22 112 18 118 54 C 120 70 112 82 106 90 C 130 102 170 102 196 72
    C 222 110 206 166 140 168 L 100 168 C 44 166 36 118 70 92 C 62 86 57 78 56 70 Z
  coral M 57 52 C 46 58 34 56 24 52 C 24 70 42 76 56 70 Z
    M 98 118 C 120 108 150 122 176 110 C 170 152 108 158 98 118 Z
  navy O 79 50 5 O 78 50 1
  sky M 36 184 Q 50 194 64 184 Q 78 174 92 184 Q 106 194 120 184 Q 134 174 148 184
    Q 162 194 176 184 Q 190 174 204 184
    bubble 150 66 14 bubble 176 34 18 bubble 140 26 7 bubble 214 22 9 bubble 24 22 11
    bubble 216 54 6 bubble 50 14 5
  kelp weed 20 196 20 92 weed 218 196 216 120
  """

pub const whale = """
  navy M 22 112 C 22 62 96 54 132 88 C 156 112 186 124 190 84 C 174 80 166 66 166 50
    C 180 52 192 58 198 68 C 204 56 218 50 232 50 C 232 68 222 82 208 86
    C 208 140 160 166 96 164 C 52 162 22 148 22 112 Z
    O 66 108 4 O 66 108 1 M 23 124 Q 56 142 86 124
    M 100 132 C 102 150 118 156 136 152 C 132 140 124 130 116 126
  coral O 86 110 6
  sky M 72 62 C 72 36 62 20 42 28 M 76 60 C 76 30 90 14 110 26 M 74 44 Q 72 24 76 10
    bubble 32 40 5 bubble 120 38 5 bubble 148 60 10 bubble 150 22 14 bubble 200 24 9
    bubble 16 16 7 bubble 170 92 5
  gold fish 64 182 76 181 fish 120 184 132 185 star 172 178 172 164
  kelp weed 217 197 218 116 weed 14 197 30 160
  """

pub const teapot = """
  coral M 86 72 L 154 72 C 192 96 194 146 158 170 L 82 170 C 46 146 48 96 86 72 Z
    M 86 72 C 92 48 148 48 154 72 Z O 120 45 8
    M 56 116 C 40 116 46 82 32 72 L 12 72 C 30 90 16 146 64 150
    M 175 94 C 224 64 238 140 177 148 M 182 108 C 208 92 216 128 183 134
  gold O 120 120 9 M 114 110 C 98 82 142 82 126 110 Z M 114 130 C 98 158 142 158 126 130 Z
    M 110 114 C 82 98 82 142 110 126 Z M 130 114 C 158 98 158 142 130 126 Z
  navy M 48 177 L 192 177 Q 184 191 164 191 L 76 191 Q 56 191 48 177 Z
  sky bubble 24 54 6 bubble 38 30 13 bubble 72 22 9 bubble 102 14 5 bubble 160 24 14
    bubble 186 54 7 bubble 68 56 4
  kelp weed 217 197 217 146 weed 20 197 18 146 weed 218 78 212 16
  """

pub const sailboat = """
  coral M 40 140 L 204 140 Q 192 170 166 174 L 80 174 Q 54 170 40 140 Z
    M 122 8 L 150 15 L 122 22 Z
  navy M 122 8 L 122 140 O 90 156 5 O 122 156 5 O 154 156 5
    M 160 44 Q 170 34 178 46 Q 186 34 196 42
  gold M 130 30 C 166 56 186 94 192 130 L 130 130 Z M 114 36 Q 98 92 50 130 Q 86 122 114 130 Z
    O 42 38 17 M 42 8 L 42 14 M 42 62 L 42 68 M 12 38 L 18 38 M 66 38 L 72 38
    M 21 17 L 25 21 M 63 17 L 59 21 M 21 59 L 25 55 M 63 59 L 59 55
  sky M 36 186 Q 50 196 64 186 Q 78 176 92 186 Q 106 196 120 186 Q 134 176 148 186
    Q 162 196 176 186 Q 190 176 204 186
    bubble 216 20 11 bubble 204 72 8 bubble 94 24 7 bubble 64 90 9 bubble 150 100 10
  kelp weed 18 197 20 92 weed 218 197 218 96
  """

pub const cat = """
  gold M 52 91 Q 40 52 47 21 Q 72 26 90 45 Q 113 36 138 40 Q 152 18 175 8 Q 188 37 184 78
    C 208 123 171 155 126 160 C 80 164 37 140 52 91 Z
  coral M 60 64 L 58 36 L 78 51 Z M 171 53 L 167 25 L 150 44 Z M 111 111 L 131 109 L 122 121 Z
    M 127 174 L 92 167 Q 88 184 95 197 Z M 127 174 L 160 160 Q 167 176 163 190 Z
    M 102 49 L 107 65 M 114 46 L 116 68 M 126 47 L 125 63
  kelp M 71 97 Q 83 72 103 96 Q 87 113 71 97 Z M 167 87 Q 150 65 135 92 Q 154 107 167 87 Z
    weed 20 197 24 146 weed 220 197 216 146 weed 20 90 22 18
  navy M 86 88 L 87 100 M 150 82 L 151 94 M 122 121 C 124 140 106 142 101 132
    M 122 121 C 124 140 142 138 144 128
    M 84 122 Q 53 113 21 120 M 84 130 Q 56 130 30 145
    M 159 114 Q 188 99 220 100 M 160 122 Q 188 117 217 126
  sky bubble 214 30 13 bubble 216 74 9 bubble 120 16 10 bubble 58 176 10 bubble 182 176 10
  """

pub const lighthouse = """
  coral M 102 64 L 138 64 L 141 88 L 99 96 Z M 96 120 L 144 112 L 147 136 L 93 146 Z
    M 98 34 Q 120 6 142 34 Z
  navy M 102 64 L 90 168 M 138 64 L 151 168 M 92 56 L 148 56 L 148 64 L 92 64 Z
    M 105 56 L 105 34 M 135 56 L 135 34 M 113 164 C 110 144 130 144 127 164
    M 48 192 C 52 172 70 172 80 174 C 96 160 140 160 158 172 C 176 168 190 178 194 192 Z
    M 166 102 Q 176 92 184 104 Q 192 92 202 100
  gold O 120 45 6 M 97 42 L 8 12 Q 2 42 8 72 L 97 48 Z M 143 42 L 232 12 Q 238 42 232 72 L 143 48 Z
    fish 64 142 51 140
  sky bubble 66 100 13 bubble 176 140 12 bubble 78 14 7 bubble 166 14 7 bubble 160 76 5
  kelp weed 20 197 22 96 weed 220 197 218 104
  """

pub const owl = """
  navy M 61 26 Q 83 40 110 33 Q 138 34 156 16 Q 167 38 165 55 C 192 104 177 162 125 168
    C 73 174 45 120 61 66 Q 56 51 61 26 Z O 92 71 6 O 136 66 6
  gold O 91 71 20 O 137 66 20 M 111 167 L 110 182 M 119 169 L 120 181 M 131 167 L 132 180
    M 139 164 L 142 178 M 212 10 C 180 16 186 62 222 58 C 204 48 202 26 212 10 Z
    star 28 28 28 14
  coral M 108 89 L 124 87 L 118 104 Z M 60 105 C 86 106 95 135 88 160 Q 60 143 60 105 Z
    M 175 92 C 150 99 147 129 159 152 Q 183 129 175 92 Z
  sky M 97 119 Q 110 133 119 116 Q 132 131 141 114 M 104 140 Q 114 153 122 138 Q 132 151 140 136
    bubble 120 14 8 bubble 36 62 8 bubble 206 84 9
  kelp M 6 186 C 60 170 170 182 234 170 weed 26 180 22 90 weed 214 172 218 110
  """

pub const bicycle = """
  navy O 54 138 44 O 186 138 44 M 76 62 Q 92 56 108 64 Q 92 72 76 62 Z
    M 164 66 L 160 48 C 146 48 140 46 134 40 M 114 138 L 122 156 M 114 156 L 130 156
  coral M 54 138 L 94 82 L 114 138 Z M 94 82 L 168 78 L 114 138 Z M 90 68 L 94 82
    M 164 66 L 186 138
  gold O 114 138 10 O 54 138 5 O 186 138 5 M 172 58 L 212 58 L 206 84 L 178 84 Z
    fish 108 24 122 22
  sky M 54 100 L 54 176 M 21 119 L 87 157 M 21 157 L 54 138
    M 186 100 L 186 176 M 153 119 L 219 157 M 153 157 L 219 119
    bubble 62 30 13 bubble 150 16 7 bubble 226 92 6 bubble 58 70 6
  kelp M 6 190 Q 64 182 120 190 Q 176 196 234 188 weed 194 56 204 16 weed 20 96 20 22
  """
