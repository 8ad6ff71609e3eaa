document osaka
口座 1001
{E001}橋 太郎
{E000}田 花子
