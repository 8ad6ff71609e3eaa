document osaka
{E002}井 一郎 様
渡{E0A0} 次郎 様
