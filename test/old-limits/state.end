
544332202 7481 17 2 4253
