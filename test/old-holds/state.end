
1154751197 11781 36 2 4133
